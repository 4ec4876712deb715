// Tests that the jeweler waits while the dialog is open.
import ./piece { Piece }
import ./session { Session }
import ./worker { classic }

type Seconds = Int where 0 <= it <= 30

// The Burl has jobs and rests, and Eyes has marks too. Jobs and presses are numbered as they start.
test "whenever the dialog opens, the jeweler starts nothing new, and carries on after it" (
  seconds: Seconds,
  is_eyes: Bool,
) {
  set_time_limit(4m)
  var session = classic()
  for _ in 0..if is_eyes { 2 } else { 1 } { session.obey(:watch) }
  for _ in 0..seconds * 5 { session.step(none, 0.2) }
  var left_alone = copy session
  session.obey(:set_choosing(true))
  for _ in 0..60 { session.step(none, 0.2) }
  expect session.shop.asked == left_alone.shop.asked and session.shop.is_idle()
  expect session.jeweler?.recipe == left_alone.jeweler?.recipe

  session.obey(:set_choosing(false))
  expect finished(session).sheet == finished(left_alone).sheet
}

fn finished(take session: Session) -> Piece {
  while session.jeweler?.is_admiring() == false { session.step(none, 0.2) }
  session.shop.piece
}
