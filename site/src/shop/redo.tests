// Tests that Redo brings back just what Undo took.
import ../rules/sheet { cell_count }
import ./design { Preset }
import ./inputs { Input }
import ./jobs { Chore }
import ./piece { Piece }
import ./session { Order, Session }
import ./tools { Tool }
import ./worker {
  classic, finish_tap, frame, gauges, ledger, panel, pressing, run, use, wait_until_idle,
}
import ./workshop { Hand }

test "Redo brings back what Undo took, step by step, and then has nothing more" {
  var session = Session([:copper, :silver]), pieces = List<Piece>()
  for step in 0..14 {
    use(edit session, :drill, F32(step) * 4 - 26, 0)
    pieces.push(session.shop.piece)
  }

  curls = copy session.shop.litter.curls
  expect not session.can_redo() and not curls.is_empty()
  while session.can_undo() { session.obey(:undo) }
  for piece in pieces[2..] {
    expect session.can_redo()
    session.obey(:redo)
    expect session.shop.piece == piece
  }

  session.obey(:redo)
  expect not session.can_redo() and session.shop.piece == pieces[13]
  expect session.shop.litter.curls == curls
}

test "a press that's still down on the mat doesn't stand in the way of Redo" {
  var session = Session([:copper, :silver])
  use(edit session, :drill, 0, 0)
  drilled = copy session.shop.piece
  session.obey(:undo)
  session.step(pressing(:drill, 50, 0), 0.1)
  session.obey(:redo)
  expect session.shop.piece == drilled
}

test "Redo never drops a job that has been accepted" {
  var session = Session([:copper, :silver])
  use(edit session, :drill, 0, 0)
  session.obey(:undo)
  session.obey(:begin(:roll))
  session.obey(:redo)
  wait_until_idle(edit session)
  expect session.shop.piece.thickness < 5.7 and not session.can_redo()
}

test "a groove that Redo brings back doesn't follow another press" {
  var session = Session([:copper, :silver])
  for x in [-20, -10] { session.step(pressing(:gouge, F32(x), 0), 0.1) }

  grooved = copy session.shop.piece.sheet
  session.obey(:undo)
  session.step(none, 0.1)
  on_mat = pressing(:gouge, 50, 0)
  session.step(on_mat, 0.1)
  session.obey(:redo)
  session.step(on_mat, 0.1)
  expect session.shop.piece.sheet.cells[cell_count / 2..] == grooved.cells[cell_count / 2..]
}

type Few = Int where 1 <= it <= 4

type Event =
  | order(Chore)
  | hold(Tool, frames: Few)
  | rest(frames: Few)
  | bond
  | change_metals(Preset)
  | watch

type Events = List<Event> where it.size <= 5

// Returns the hand, if the last event left it pressing.
fn play(edit session: Session, events: [Event]) -> Hand? {
  var hand: Hand? = none
  for k, event in events {
    if event is not :order(_) { hand = none }
    session.step(hand, 0.05)
    match event {
      :order(chore) => session.obey(:begin(chore))
      :hold(tool, frames) => for frame in 0..frames {
        hand = pressing(tool, F32(3 * frame), F32(9 * k - 20), radius: 4)
        session.step(hand, 0.05)
      }
      :rest(frames) => for _ in 0..frames * frames { session.step(none, 0.2) }
      :bond => session.obey(:bond([:gold, :brass]))
      :change_metals(preset) => session.obey(:change_metals(preset.design.pattern))
      :watch => session.obey(:watch)
    }
  }

  hand
}

test "whatever's under way, Undo and then Redo leave the piece as if neither had been pressed" (
  before: Events,
  undos: Few,
  pause: Few,
  after: Events,
) {
  set_time_limit(6m)
  var session = Session([:copper, :silver])
  hand = play(edit session, before)
  var left_alone = copy session
  finish_tap(edit left_alone)
  for order in List.filled(undos, Order.undo) + List.filled(undos, Order.redo) {
    // What Undo brings back has time to go on, and the hand stays as it was.
    for _ in 1..if session.can_redo() { pause } else { 1 } { session.step(hand, 0.3) }
    session.obey(order)
  }

  carry_on(edit session, hand, after)
  carry_on(edit left_alone, hand, after)
  expect session.shop.piece.sheet.shavings == left_alone.shop.piece.sheet.shavings
  expect session.shop.piece == left_alone.shop.piece
  expect session.shop.litter == left_alone.shop.litter and not session.can_redo()
}

fn carry_on(edit session: Session, hand: Hand?, events: [Event]) {
  for _ in 0..3 { session.step(hand, 0.1) }
  _ = play(edit session, events)
  session.obey(:take_over)
  wait_until_idle(edit session)
}

type Frames = Int where 1 <= it <= 30

test "Undo and Redo at any moment of the jeweler's work leave it to go on just as it would have" (
  frames: Frames,
) {
  set_time_limit(4m)
  var session = Session([:copper, :silver])
  for _ in 0..2 { session.obey(:watch) }
  for _ in 0..frames { session.step(none, 0.1) }
  var left_alone = copy session
  session.obey(:undo)
  session.step(none, 0.1)
  session.obey(:redo)
  for _ in 0..10 {
    session.step(none, 0.1)
    left_alone.step(none, 0.1)
  }

  expect session.jeweler == left_alone.jeweler and session.shop.piece == left_alone.shop.piece
}

test "Redo waits for four Turns that overlap, which come to nothing" {
  var session = classic()
  run(edit session, [:roll])
  frame(edit session, [:order(:undo)], 0.1)
  frame(edit session, List.filled(4, Input.order(:begin(:turn))), 0.1)
  while not session.shop.is_idle() {
    expect not session.can_redo()
    session.step(none, 0.1)
  }

  expect session.can_redo()
  frame(edit session, [:order(:redo)], 0.1)
  expect gauges(session) == "70 by 56 by 5.6, 0%"
}

test "a Roll that's skipped doesn't end what could be redone" {
  var session = classic()
  session.obey(:set_stop(6000))
  run(edit session, [:roll, :grind])
  frame(edit session, [:order(:undo)], 0.1)
  expect not panel(session).can_roll
  run(edit session, [:roll])
  expect gauges(session) == "65 by 56 by 6.0, 0%"
  frame(edit session, [:order(:redo)], 0.1)
  expect gauges(session) == "65 by 56 by 5.9, 0%"
  expect ledger(session).map(row => (row.0, row.2)) == [(:copper, 0), (:silver, 329), (:shakudo, 0)]
}
