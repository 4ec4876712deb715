// Tests of what Undo takes back, and of what counts as a step.
import ../rules/sheet { Sheet }
import ./design { Preset }
import ./jobs { Chore }
import ./piece { Piece }
import ./session { Order, Session }
import ./tools { Tool }
import ./worker { classic, pressing, run, use, wait_until_idle }

// ## What Undo takes back

test "undo takes back one stroke at a time, with its shavings" {
  var session = Session([:copper, :silver])
  use(edit session, :drill, -10, 0)
  after_one = copy session.shop.piece.sheet
  use(edit session, :drill, 10, 0)
  use(edit session, :section, 0, 0)
  session.obey(:undo)
  expect session.shop.piece.sheet == after_one and after_one.shavings.sum() > 0
  session.obey(:undo)
  expect session.shop.piece.sheet.shavings.sum() == 0 and not session.can_undo()
}

test "undo takes back the last twelve steps, and no more" {
  var session = Session([:copper, :silver]), sheets = List<Sheet>()
  for step in 0..14 {
    sheets.push(session.shop.piece.sheet)
    use(edit session, :drill, F32(step) * 4 - 26, 0)
  }

  for step in reverse 2..14 {
    expect session.can_undo() and session.shop.piece.sheet != sheets[step]
    session.obey(:undo)
    expect session.shop.piece.sheet == sheets[step]
  }

  expect not session.can_undo()
  session.obey(:undo)
  expect session.shop.piece.sheet == sheets[2]
}

fn cooled(take piece: Piece) -> Piece {
  piece.cool(10)
  piece
}

type Action =
  | use(Tool)
  | miss(Tool)
  | run(Chore)
  | bond(Preset)
  | change_metals(Preset)
  | take_over
  | undo
  | redo

type Actions = List<Action> where it.size <= 10

test "Undo and Redo agree with plain lists of the earlier and later pieces" (actions: Actions) {
  set_time_limit(2m)
  var session = Session([:copper, :silver]), earlier = List<Piece>(), later = List<Piece>()
  for action in actions {
    before = copy session.shop.piece
    match action {
      :use(tool) => use(edit session, tool, 0, 0)
      :miss(tool) => use(edit session, tool, 500, 0)
      :run(chore) => session.obey(:begin(chore))
      :bond(preset) => session.obey(:bond(preset.design.stack()))
      :change_metals(preset) => session.obey(:change_metals(preset.design.pattern))
      :take_over => session.obey(:take_over)
      :undo => session.obey(:undo)
      :redo => session.obey(:redo)
    }

    wait_until_idle(edit session)
    match action {
      :undo => {
        if not earlier.is_empty() { later.push(before) }
        expect session.shop.piece == (earlier.pop() else before)
      }
      :redo => {
        if not later.is_empty() { earlier.push(before) }
        expect session.shop.piece == (later.pop() else before)
      }
      else => if action is :bond(_) or cooled(session.shop.piece) != cooled(before) {
        earlier.push(before)
        later.clear()
      }
    }

    expect session.can_undo() == not earlier.is_empty()
    expect session.can_redo() == not later.is_empty()
  }
}

test "undo never brings back a sheet that's half rolled" {
  var session = Session([:copper, :silver])
  session.obey(:begin(:roll))
  session.step(none, 0.5)
  use(edit session, :drill, 0, 0)
  session.obey(:undo)
  session.step(none, 0.5)
  expect session.shop.piece == Piece([:copper, :silver])
}

test "a person's piece can be had back after watching the jeweler" {
  var session = Session([:copper, :silver])
  use(edit session, :drill, 0, 0)
  own = copy session.shop.piece
  session.obey(:watch)
  for _ in 0..400 { session.step(none, 0.1) }
  expect session.jeweler?.recipe == :eyes
  session.obey(:undo)
  expect session.jeweler is none and session.shop.piece == own
}

test "a piece that's put away in the middle of a job comes back with all that was done to it" {
  var session = Session([:copper, :silver])
  session.obey(:begin(:roll))
  session.obey(:begin(:polish))
  use(edit session, :drill, 20, 0)
  var left_alone = copy session
  wait_until_idle(edit left_alone)

  session.obey(each(Order.watch, :bond([:gold, :brass])))
  session.step(none, 0.1)
  session.obey(:undo)
  wait_until_idle(edit session)
  expect session.shop.piece.sheet.shavings == left_alone.shop.piece.sheet.shavings
  expect session.shop.piece == left_alone.shop.piece
}

test "a hole that's drilled during one of the jeweler's jobs can be taken back by itself" {
  var session = Session([:copper, :silver])
  session.obey(:watch)
  while session.shop.job is none { session.step(none, 0.1) }
  stack = copy session.shop.piece.sheet.stack
  use(edit session, :drill, 0, 0)
  wait_until_idle(edit session)
  session.obey(:undo)
  expect session.shop.piece.sheet.stack == stack and session.shop.piece.sheet.shavings.sum() == 0
}

type Frames = Int where 1 <= it <= 30

test "whatever's under way, Undo brings back the piece that was put away" (
  first: Chore,
  next: Chore,
  tool: Tool,
  frames: Frames,
  is_watched: Bool,
) {
  set_time_limit(4m)
  var session = Session([:copper, :silver])
  for chore in [first, next] { session.obey(:begin(chore)) }
  for _ in 0..frames { session.step(none, 0.1) }
  use(edit session, tool, 10, 0, seconds: 0.6)
  var left_alone = copy session

  session.obey(if is_watched { :watch } else { :bond([:gold, :brass]) })
  session.step(none, 0.1)
  session.obey(:undo)
  wait_until_idle(edit session)
  wait_until_idle(edit left_alone)
  expect session.shop.piece.sheet.shavings == left_alone.shop.piece.sheet.shavings
  expect session.shop.piece == left_alone.shop.piece
}

test "whenever a person cuts in on the jeweler, Undo takes back that cut alone" (frames: Frames) {
  set_time_limit(4m)
  var session = Session([:copper, :silver])
  session.obey(:watch)
  for _ in 0..frames { session.step(none, 0.5) }
  var left_alone = copy session
  left_alone.obey(:take_over)

  use(edit session, :drill, 0, 0)
  wait_until_idle(edit session)
  session.obey(:undo)
  wait_until_idle(edit session)
  wait_until_idle(edit left_alone)
  expect session.shop.piece.sheet.shavings == left_alone.shop.piece.sheet.shavings
  expect session.shop.piece == left_alone.shop.piece
}

// ## What counts as a step

test "a job that's begun while the section is being dragged is a step of its own" {
  var session = Session([:copper, :silver])
  use(edit session, :drill, 0, 0)
  drilled = copy session.shop.piece
  hand = pressing(:section, 0, 0)
  session.step(hand, 0.1)
  session.obey(:begin(:grind))
  for _ in 0..3 { session.step(hand, 1) }
  session.step(none, 0.1)
  session.obey(:undo)
  expect session.shop.piece == drilled
}

test "picking another tool while the section is being dragged makes no step" {
  var session = Session([:copper, :silver])
  for tool in [Tool.section, :drill, :drill] { session.step(pressing(tool, 0, 0), 0.1) }

  expect not session.can_undo() and session.shop.piece.sheet.shavings.sum() == 0
}

test "presses that miss the sheet don't push a person's work out of Undo's reach" {
  var session = Session([:copper, :silver])
  use(edit session, :drill, 0, 0)
  own = copy session.shop.piece
  session.obey(:bond([:gold, :brass]))
  for _ in 0..12 { use(edit session, :drill, 50, 0) }
  session.obey(:undo)
  expect session.shop.piece.sheet.stack == own.sheet.stack
  expect session.shop.piece == own
}

test "a press on the mat during one of the jeweler's jobs is no step" {
  var session = Session([:copper, :silver])
  session.obey(:watch)
  while session.shop.job is none { session.step(none, 0.1) }
  use(edit session, :drill, 500, 0)
  wait_until_idle(edit session)
  expect not session.has_own_work()
  session.obey(:undo)
  expect session.shop.piece.sheet.stack == [:copper, :silver]
}

// A second Polish changes nothing, but every other job does.
test "during a job that Undo brought back, work is a step just if it changes something itself" (
  action: Action,
  frames: Frames,
) {
  set_time_limit(4m)
  var session = Session([:copper, :silver])
  session.obey(:begin(:polish))
  session.obey(:bond([:gold, :brass]))
  session.obey(:undo)
  for _ in 0..frames { session.step(none, 0.05) }
  match action {
    :use(tool) => use(edit session, tool, -26, 0, seconds: 0.6)
    :miss(tool) => use(edit session, tool, 500, 0, seconds: 0.6)
    :run(chore) => session.obey(:begin(chore))
    else => {}
  }

  wait_until_idle(edit session)
  can_redo = session.can_redo()
  var steps = 0
  while session.can_undo() {
    session.obey(:undo)
    steps += 1
  }

  is_step = action is :use(_) | :run(_) and action is not :use(:section) | :run(:polish)
  expect steps == (if is_step { 2 } else { 1 }) and can_redo == not is_step
}

// The Roll is skipped, so only the gouge changes the piece.
test "what a stroke cuts as it ends after an Undo is part of a step that begins in that frame" {
  var session = classic()
  session.obey(:set_stop(6000))
  run(edit session, [:roll])
  for x in [-20, -10] { session.step(pressing(:gouge, F32(x), 0), 0.1) }
  session.obey(:change_metals([:gold]))
  session.obey(:undo)
  before = copy session.shop.piece
  run(edit session, [:roll])
  expect session.shop.piece.sheet.shavings.sum() > before.sheet.shavings.sum()
  session.obey(:undo)
  expect session.shop.piece == before
}

test "a person has work to lose once they've changed a piece, even if Undo has run out" {
  var session = Session([:copper, :silver])
  session.obey(:watch)
  for _ in 0..30 { session.step(none, 0.2) }
  session.obey(:bond([:gold, :brass]))
  use(edit session, :drill, 50, 0)
  use(edit session, :section, 0, 0)
  expect not session.has_own_work()

  for step in 0..13 { use(edit session, :drill, F32(step) * 4 - 26, 0) }
  while session.can_undo() { session.obey(:undo) }
  expect session.has_own_work()
}
