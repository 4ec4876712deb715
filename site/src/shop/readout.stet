// The figures that the page shows about a piece.
import ../rules/cell { Cell }
import ../rules/metals { Metal }
import ../rules/mill { Pass, narrowest_gap }
import ../rules/sheet { Account, cell_count }
import ./piece { Piece }

pub table Temper | advice: Str {
  soft           | "Soft"
  hardening      | "Hardening"
  at_risk        | "Heat it before rolling"
  overworked     | "Worked past its limit"
}

// `hardness` is the work of the cell that's nearest to its limit, as a percentage of that limit.
// `cracked` is the percentage of cells that have a crack, rounded up so that none goes unreported.
pub data Readout {
  length: F64,
  thickness: F64,
  can_roll: Bool,
  hardness: Int,
  temper: Temper,
  cracked: Int,
  accounts: List<(Metal, Account)>,
}

pub fn Readout.of(piece: Piece) -> Readout {
  spec cells = piece.sheet.cells

  // No crack goes unreported, and nor does overworked metal.
  claim result.cracked == (cells.count(cell => cell.crack > 0) * 100).ceil_div(cell_count)
  claim (result.cracked == 0) == cells.all(cell => cell.crack == 0)
  claim (result.temper is :overworked) == cells.any(cell => cell.work > cell.limit)
  claim (result.temper is :soft) == cells.all(cell => cell.work == 0)

  // It only calls a sheet safe if every cell has room for another pass, and only says to heat one
  // if that would make room.
  claim if result.temper is :soft | :hardening {
    cells.all(cell => cell.work + Pass(piece.sheet).likely_work(cell) <= cell.limit)
  }

  claim if result.temper is :at_risk {
    cells.all(cell => Pass(piece.sheet).likely_work(cell) <= cell.limit)
  }

  // The ledger has an account for each of the stack's metals, and for no other.
  claim result.accounts.map(((metal, _)) => metal)
    == Metal.all.filter(metal => piece.sheet.stack.has(metal))
  claim every (metal, account) in result.accounts { account == piece.sheet.account(metal) }

  next_pass = Pass(piece.sheet)
  var hardness = 0, temper = Temper.soft, cracked = 0
  for cell in piece.sheet.cells {
    hardness = max(hardness, cell.work * 100 / max(cell.limit, 1))
    own = temper_of(cell, next_pass)
    if Int(own) > Int(temper) { temper = own }
    if cell.crack > 0 { cracked += 1 }
  }

  metals = Metal.all.filter(metal => piece.sheet.stack.has(metal))
  Readout {
    length: F64(piece.layout.right - piece.layout.left),
    thickness: F64(piece.thickness),
    can_roll: piece.thickness * 1000 > F32(narrowest_gap),
    hardness,
    temper,
    cracked: (cracked * 100).ceil_div(cell_count),
    accounts: metals.map(metal => (metal, piece.sheet.account(metal))),
  }
}

fn temper_of(cell: Cell, next_pass: Pass) -> Temper {
  if cell.work == 0 { return :soft }
  if cell.work > cell.limit { return :overworked }
  if cell.work + next_pass.likely_work(cell) > cell.limit { :at_risk } else { :hardening }
}
