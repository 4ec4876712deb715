import shading { vec2 }
import ./handiwork { Mark, do_job, make }
import ./jobs { Chore, Job }
import ./session { first_stop }
import ./tools { Stroke, Tool }

fn readout(piece: Piece) -> Readout { Readout.of(piece, first_stop) }

test "there's always a warning before a plain sheet cracks in the rollers" {
  var piece = Piece([each(Metal.all), :gold])
  if each(false, true) { piece.turn() }
  while readout(piece).temper is :soft | :hardening {
    do_job(edit piece, :roll)
    expect readout(piece).cracked == 0
  }

  do_job(edit piece, :roll)
  expect readout(piece).temper == :overworked and readout(piece).cracked > 0
}

test "the rollers stop when the sheet is as thin as they go" {
  var piece = Piece([:copper, :silver]), passes = 0
  while readout(piece).can_roll and passes < 20 {
    do_job(edit piece, :roll)
    passes += 1
  }

  expect passes == 8 and readout(piece).thickness.to_fixed(1) == "1.4"
}

test "the gauge shows how near the hardest cell is to its limit" {
  var piece = Piece([:copper, :silver])
  expect readout(piece).hardness == 0

  // This is 214,285 of the 720,000 that copper takes at an edge, and the middle takes more.
  for at in [0, 56] { piece.raise(at, 10) }
  expect readout(piece).hardness == 29
}

test "the warning allows for pressing a bump flat" {
  var piece = Piece([:copper, :silver])
  piece.carve(0, 5.5)
  piece.raise(0, 4)
  expect readout(piece).temper == :at_risk and readout(piece).cracked == 0

  var heated = copy piece
  do_job(edit heated, :heat)
  do_job(edit heated, :roll)
  do_job(edit piece, :roll)
  expect readout(heated).cracked == 0 and readout(piece).cracked == 1
}

type Carving = grooves | ridges | both

test "someone who heats when they're told to can roll a carved sheet of the most brittle metal" {
  set_time_limit(2m)
  var piece = Piece(List.filled(8, :shibuichi))
  carving = each(Carving.all)
  if carving != :ridges {
    for groove in -2..=2 {
      make(edit piece, :gouge, 8, vec2(-40, F32(groove) * 10), vec2(40, F32(groove) * 11))
    }
  }

  if carving != :grooves {
    for chore in [Chore.hammer, :grind] { do_job(edit piece, chore) }
  }

  for _ in 0..5 {
    if readout(piece).temper is :at_risk { do_job(edit piece, :heat) }
    do_job(edit piece, :roll)
    expect readout(piece).cracked == 0
  }
}

test "the gauge warns of a thin bump that will crack in the rollers, though it's just been heated" {
  var piece = Piece([:shibuichi, :silver])
  for tool in [Tool.punch, :drill, :drill, :drill] {
    make(edit piece, tool, 6, vec2(0, 26), vec2(0, 26))
  }

  do_job(edit piece, :heat)
  before = readout(piece)
  do_job(edit piece, :roll)
  expect before.cracked == 0 and readout(piece).cracked > 0
  expect before.temper == :fragile
}

// The far half is carved away, so the rollers close further, and the near half stretches by a
// third.
test "the gauge warns of a thin cell that its thick neighbors will stretch past its limit" {
  var piece = Piece([:shibuichi, :silver])
  for at in cell_count / 2..cell_count { piece.carve(at, 3) }
  piece.carve(0, 0.5)
  piece.raise(0, 5.4)
  before = readout(piece)
  do_job(edit piece, :roll)
  expect before.cracked == 0 and readout(piece).cracked > 0
  expect before.temper == :at_risk
}

test "the gauge gives no warning during a pass that it takes back afterward" {
  var piece = Piece([:shibuichi, :silver])
  var job = Job(:roll, piece, first_stop)
  while not job.is_done() {
    job.step(edit piece, 0.4)
    expect Readout.of(piece, first_stop, rolling: job.pass()).temper == :hardening
  }

  expect readout(piece).temper == :hardening
}

type Repeats = Int where 1 <= it <= 4
type Marks = List<(Mark, Repeats)> where it.size <= 12

// The gauge's warnings rest on this. Wide grooves make the rollers close further.
test "a pass works no cell more than the gauge allows for" (
  marks: Marks,
  is_grooved: Bool,
  is_turned: (Bool, Bool),
  stop: Stop,
) {
  set_time_limit(4m)
  var piece = Piece(List.filled(4, :gold))
  if is_grooved {
    for y in [-20, -20, 5, 5] {
      make(edit piece, :gouge, 12, vec2(-30, F32(y)), vec2(30, F32(y)))
    }
  }

  for (mark, times) in marks {
    (from, to) = mark.ends(30)
    for _ in 0..times { make(edit piece, mark.tool, F32(mark.radius), from, to) }
  }

  for turns in [is_turned.0, is_turned.1] {
    if turns { piece.turn() }
    (before, pass) = (copy piece.sheet.cells, Pass(piece.sheet, stop))
    do_job(edit piece, :roll, stop: stop)
    for at, cell in piece.sheet.cells {
      times = before[at].resentment(piece.sheet.lie.axis)
      expect cell.work - before[at].work <= times * pass.likely_work(before[at])
    }
  }
}

test "a sheet that's thin on the whole can be rolled while any of it stands proud of the rollers" {
  var piece = Piece([:copper, :silver])
  for at in 0..cell_count {
    piece.carve(at, if at < 1000 { 5 } else { 6 })
  }

  piece.measure()
  expect piece.thickness < 1.1 and readout(piece).can_roll

  for at in 0..1000 { piece.carve(at, 1) }
  expect not readout(piece).can_roll
  piece.raise(0, 0.5)
  expect readout(piece).can_roll
}

test "a turn brings the gauge's warning, and another turn or a heating ends it" {
  var piece = Piece([:shakudo, :silver])
  do_job(edit piece, :roll)
  piece.turn()
  expect readout(piece).temper == :at_risk
  var heated = copy piece
  do_job(edit heated, :heat)
  piece.turn()
  expect readout(piece).temper == :hardening and readout(heated).temper == :soft
}

// The cell is halfway down the left edge. It takes 1,215,000 there, and 720,000 at the back.
test "a turn that brings hard metal to the back warns of it, but doesn't make it any harder" {
  var piece = Piece([:copper, :silver])
  piece.carve(56, 5.5)
  piece.raise(56, 8)
  before = readout(piece)
  piece.turn()
  after = readout(piece)
  expect piece.sheet.cells[56].work == 800_000 and after.cracked == 0
  expect after.hardness == before.hardness and after.hardness == 65
  expect after.temper == :fragile
}

type Turnings = List<Bool> where it.size <= 8

test "someone who heats when they're told to never cracks a sheet, however they turn it" (
  metal: Metal,
  turnings: Turnings,
) {
  set_time_limit(4m)
  var piece = Piece(List.filled(4, metal))
  make(edit piece, :gouge, 8, vec2(-30, -30), vec2(30, 10))
  for is_turned in turnings {
    if is_turned { piece.turn() }
    if readout(piece).temper is :at_risk { do_job(edit piece, :heat) }
    do_job(edit piece, :roll)
    expect readout(piece).cracked == 0
  }
}
