import shading { vec2 }
import ./jobs { Chore, Job }
import ./tools { Stroke }

fn run(edit piece: Piece, chore: Chore) {
  var job = Job(chore, piece)
  job.step(edit piece, 10)
}

test "there's always a warning before a plain sheet cracks in the rollers" {
  var piece = Piece([each(Metal.all), :gold])
  while Readout.of(piece).temper is :soft | :hardening {
    run(edit piece, :roll)
    expect Readout.of(piece).cracked == 0
  }

  run(edit piece, :roll)
  expect Readout.of(piece).temper == :overworked and Readout.of(piece).cracked > 0
}

test "the rollers stop when the sheet is as thin as they go" {
  var piece = Piece([:copper, :silver]), passes = 0
  while Readout.of(piece).can_roll and passes < 20 {
    run(edit piece, :roll)
    passes += 1
  }

  expect passes == 8 and Readout.of(piece).thickness.to_fixed(1) == "1.4"
}

type Carving = grooves | ridges | both

test "someone who heats when they're told to can roll a carved sheet of the most brittle metal" {
  set_time_limit(2m)
  var piece = Piece(List.filled(8, :shibuichi))
  carving = each(Carving.all)
  if carving != :ridges {
    for groove in -2..=2 {
      var stroke = Stroke(:gouge, 8, vec2(-40, F32(groove) * 10))
      stroke.step(edit piece, vec2(40, F32(groove) * 11), 1)
    }
  }

  piece.measure()
  if carving != :grooves {
    for chore in [Chore.hammer, :grind] { run(edit piece, chore) }
  }

  for _ in 0..5 {
    if Readout.of(piece).temper is :at_risk { run(edit piece, :heat) }
    run(edit piece, :roll)
    expect Readout.of(piece).cracked == 0
  }
}
