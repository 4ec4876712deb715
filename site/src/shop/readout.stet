// The figures that the page shows about a piece.
import ../rules/axis { Axis }
import ../rules/cell { Cell }
import ../rules/metals { Metal }
import ../rules/mill { Pass, Stop, can_roll }
import ../rules/sheet { Account, cell_count }
import ./piece { Piece }

pub table Temper | advice: Str {
  soft           | "Soft"
  hardening      | "Hardening"
  at_risk        | "Heat it before rolling"
  fragile        | "May crack, even if heated"
  overworked     | "Worked past its limit"
}

// `length` is from left to right, and `width` from back to front, as the sheet now lies.
// `layers` is how many the piece began with.
// `hardness` is the work of the cell that's nearest to its limit, as a percentage of that limit.
// `cracked` is the percentage of cells that have a crack, rounded up so that none goes unreported.
pub data Readout {
  length: F64,
  width: F64,
  thickness: F64,
  layers: Int,
  can_roll: Bool,
  hardness: Int,
  temper: Temper,
  cracked: Int,
  accounts: List<(Metal, Account)>,
}

// `rolling` is the pass that's under way, since a half-rolled sheet would look like a carved one.
pub fn Readout.of(piece: Piece, stop: Stop, rolling: Pass? = none) -> Readout {
  spec cells = piece.sheet.cells
  spec axis = piece.sheet.lie.axis
  spec coming = next_pass(piece, rolling, stop)

  // No crack goes unreported, and nor does overworked metal.
  claim result.cracked == (cells.count(cell => cell.crack > 0) * 100).ceil_div(cell_count)
  claim (result.cracked == 0) == cells.all(cell => cell.crack == 0)
  claim (result.temper is :overworked) == cells.any(cell => cell.work > cell.limit())
  claim (result.temper is :soft)
    == cells.all(cell => cell.work == 0 and coming.likely_work(cell) <= cell.limit_along(axis))

  // It only calls a sheet safe if every cell has room for another pass as the sheet now lies, and
  // only says to heat one if that would make room.
  claim if result.temper is :soft | :hardening { cells.all(cell => has_room(cell, coming, axis)) }
  claim if result.temper is :at_risk {
    cells.all(cell => coming.likely_work(cell) <= cell.limit_along(axis))
  }

  // Nor does it warn for nothing.
  claim if result.temper is :at_risk { cells.any(cell => not has_room(cell, coming, axis)) }
  claim if result.temper is :fragile {
    cells.any(cell => coming.likely_work(cell) > cell.limit_along(axis))
  }

  claim result.can_roll == cells.any(cell => cell.top() > stop)

  // The ledger has an account for each of the stack's metals, and for no other.
  claim result.accounts.map(((metal, _)) => metal)
    == Metal.all.filter(metal => piece.sheet.stack.has(metal))
  claim every (metal, account) in result.accounts { account == piece.sheet.account(metal) }

  pass = next_pass(piece, rolling, stop)
  var hardness = 0, temper = Temper.soft, cracked = 0
  for cell in piece.sheet.cells {
    hardness = max(hardness, cell.work * 100 / max(cell.limit(), 1))
    own = temper_of(cell, pass, piece.sheet.lie.axis)
    if Int(own) > Int(temper) { temper = own }
    if cell.crack > 0 { cracked += 1 }
  }

  metals = Metal.all.filter(metal => piece.sheet.stack.has(metal))
  Readout {
    length: F64(piece.layout.size().x),
    width: F64(piece.layout.size().y),
    thickness: F64(piece.thickness),
    layers: piece.sheet.stack.size,
    can_roll: can_roll(piece.sheet, stop),
    hardness,
    temper,
    cracked: (cracked * 100).ceil_div(cell_count),
    accounts: metals.map(metal => (metal, piece.sheet.account(metal))),
  }
}

fn next_pass(piece: Piece, rolling: Pass?, stop: Stop) -> Pass {
  if rolling is some(pass) { pass.next(stop) } else { Pass(piece.sheet, stop) }
}

spec fn has_room(cell: Cell, pass: Pass, axis: Axis) -> Bool {
  cell.work + cell.resentment(axis) * pass.likely_work(cell) <= cell.limit_along(axis)
}

// Pressing a thin bump flat can be too much for it, however soft it is.
fn temper_of(cell: Cell, pass: Pass, axis: Axis) -> Temper {
  if cell.work > cell.limit() { return :overworked }
  (added, limit) = (pass.likely_work(cell), cell.limit_along(axis))
  if added > limit { return :fragile }
  if cell.work + cell.resentment(axis) * added > limit { return :at_risk }
  if cell.work == 0 { :soft } else { :hardening }
}
