import ./jobs { Job }

fn roll(edit piece: Piece) {
  var job = Job(:roll, piece)
  job.step(edit piece, 10)
}

test "there's always a warning before a plain sheet cracks in the rollers" {
  var piece = Piece([each(Metal.all), :gold])
  while Readout.of(piece).temper is :soft | :hardening {
    roll(edit piece)
    expect Readout.of(piece).cracked == 0
  }

  roll(edit piece)
  expect Readout.of(piece).temper == :overworked and Readout.of(piece).cracked > 0
}

test "the rollers stop when the sheet is as thin as they go" {
  var piece = Piece([:copper, :silver]), passes = 0
  while Readout.of(piece).can_roll and passes < 20 {
    roll(edit piece)
    passes += 1
  }

  expect passes == 8 and Readout.of(piece).thickness.to_fixed(1) == "1.4"
}
