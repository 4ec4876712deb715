// The figures that the page shows about a piece.
import ../rules/metals { Metal }
import ../rules/mill { narrowest_gap }
import ../rules/sheet { Account, cell_count }
import ./piece { Piece }

// About how much work one pass through the rollers adds, with a little to spare.
const work_of_a_pass = 240_000

pub table Temper | advice: Str {
  soft           | "Soft"
  hardening      | "Hardening"
  at_risk        | "Heat it before rolling"
  overworked     | "Worked past its limit"
}

// `hardness` is the work of the cell that's nearest to its limit, as a percentage of that limit.
// `cracked` is the percentage of cells that have a crack, rounded up so that none goes unreported.
pub data Readout {
  length: F64,
  thickness: F64,
  can_roll: Bool,
  hardness: Int,
  temper: Temper,
  cracked: Int,
  accounts: List<(Metal, Account)>,
}

pub fn Readout.of(piece: Piece) -> Readout {
  var hardness = 0, to_spare = Int.max_value(), cracked = 0
  for cell in piece.sheet.cells {
    hardness = max(hardness, cell.work * 100 / max(cell.limit, 1))
    to_spare = min(to_spare, cell.limit - cell.work)
    if cell.crack > 0 { cracked += 1 }
  }

  metals = Metal.all.filter(metal => piece.sheet.stack.has(metal))
  Readout {
    length: F64(piece.layout.right - piece.layout.left),
    thickness: F64(piece.thickness),
    can_roll: piece.thickness * 1000 > F32(narrowest_gap),
    hardness,
    temper: temper_of(hardness, to_spare),
    cracked: (cracked * 100).ceil_div(cell_count),
    accounts: metals.map(metal => (metal, piece.sheet.account(metal))),
  }
}

fn temper_of(hardness: Int, to_spare: Int) -> Temper {
  if to_spare < 0 { return :overworked }
  if to_spare < work_of_a_pass { return :at_risk }
  if hardness == 0 { :soft } else { :hardening }
}
