import random
import shading { vec2 }
import ../rules/sheet { Sheet }
import ./design { Preset }
import ./tools { Tool }

fn press(edit session: Session, tool: Tool, x: F32) {
  for _ in 0..3 {
    session.step(Hand { tool, radius: 4, place: vec2(x, 0), is_pressed: true }, 0.2)
  }

  session.step(none, 0.2)
}

test "undo takes back one stroke at a time, with its shavings" {
  var session = Session([:copper, :silver])
  press(edit session, :drill, -10)
  after_one = copy session.shop.piece.sheet
  press(edit session, :drill, 10)
  press(edit session, :section, 0)
  session.obey(:undo)
  expect session.shop.piece.sheet == after_one and after_one.shavings.sum() > 0
  session.obey(:undo)
  expect session.shop.piece.sheet.shavings.sum() == 0 and not session.can_undo()
}

test "undo takes back the last twelve steps, and no more" {
  var session = Session([:copper, :silver]), sheets = List<Sheet>()
  for step in 0..14 {
    sheets.push(session.shop.piece.sheet)
    press(edit session, :drill, F32(step) * 4 - 26)
  }

  for step in reverse 2..14 {
    expect session.can_undo() and session.shop.piece.sheet != sheets[step]
    session.obey(:undo)
    expect session.shop.piece.sheet == sheets[step]
  }

  expect not session.can_undo()
  session.obey(:undo)
  expect session.shop.piece.sheet == sheets[2]
}

fn wait_until_idle(edit session: Session) {
  while not session.shop.is_idle() { session.step(none, 1) }
}

fn cooled(take piece: Piece) -> Piece {
  piece.cool(10)
  piece
}

type Action = use(Tool) | miss(Tool) | run(Chore) | bond(Preset) | take_over | undo
type Actions = List<Action> where it.size <= 10

test "undo agrees with a plain list of the earlier pieces" (actions: Actions) {
  set_time_limit(2m)
  var session = Session([:copper, :silver]), earlier = List<Piece>()
  for action in actions {
    before = copy session.shop.piece
    match action {
      :use(tool) => press(edit session, tool, 0)
      :miss(tool) => press(edit session, tool, 500)
      :run(chore) => session.obey(:begin(chore))
      :bond(preset) => session.obey(:bond(preset.design.stack()))
      :take_over => session.obey(:take_over)
      :undo => session.obey(:undo)
    }

    wait_until_idle(edit session)
    match action {
      :undo => expect session.shop.piece == (earlier.pop() else before)
      :bond(_) => earlier.push(before)
      else => if cooled(session.shop.piece) != cooled(before) { earlier.push(before) }
    }

    expect session.can_undo() == not earlier.is_empty()
  }
}

test "a job that's begun while the section is being dragged is a step of its own" {
  var session = Session([:copper, :silver])
  press(edit session, :drill, 0)
  drilled = copy session.shop.piece
  hand = Hand { tool: :section, radius: 4, place: vec2(0, 0), is_pressed: true }
  session.step(hand, 0.1)
  session.obey(:begin(:grind))
  for _ in 0..3 { session.step(hand, 1) }
  session.step(none, 0.1)
  session.obey(:undo)
  expect session.shop.piece == drilled
}

test "picking another tool while the section is being dragged makes no step" {
  var session = Session([:copper, :silver])
  for tool in [Tool.section, :drill, :drill] {
    session.step(Hand { tool, radius: 4, place: vec2(0, 0), is_pressed: true }, 0.1)
  }

  expect not session.can_undo() and session.shop.piece.sheet.shavings.sum() == 0
}

test "undo never brings back a sheet that's half rolled" {
  var session = Session([:copper, :silver])
  session.obey(:begin(:roll))
  session.step(none, 0.5)
  press(edit session, :drill, 0)
  session.obey(:undo)
  session.step(none, 0.5)
  expect session.shop.piece == Piece([:copper, :silver])
}

test "a press takes over from the jeweler, whose tool doesn't follow it" {
  var session = Session([:copper, :silver])
  for _ in 0..3 { session.obey(:watch) }
  while session.shop.stroke?.tool != :gouge { session.step(none, 0.05) }
  shavings = session.shop.piece.sheet.shavings.sum()
  press(edit session, :punch, 20)
  expect session.jeweler is none and session.shop.piece.sheet.shavings.sum() == shavings
}

test "a person's piece can be had back after watching the jeweler" {
  var session = Session([:copper, :silver])
  press(edit session, :drill, 0)
  own = copy session.shop.piece
  session.obey(:watch)
  for _ in 0..400 { session.step(none, 0.1) }
  expect session.jeweler?.recipe == :eyes
  session.obey(:undo)
  expect session.jeweler is none and session.shop.piece == own
}

test "the jeweler works through all six patterns, and then starts again" {
  set_time_limit(2m)
  var session = Session.opening(1), titles = List<Text>()
  while titles.size < 7 {
    title = session.jeweler?.recipe.title else panic("nobody has taken over")
    if titles.last() != title { titles.push(title) }
    session.step(none, 0.2)
  }

  expect titles == ["Burl", "Eyes", "Ladder", "Flowing grain", "Lattice", "Stars", "Burl"]
}

fn volumes(sheet: Sheet) -> List<Int> {
  var totals = List.filled_by(sheet.stack.size, layer => Int(sheet.shavings[layer]))
  for cell in sheet.cells {
    for layer, volume in cell.layers { totals[layer] += volume }
  }

  totals
}

fn random_hand(edit rng: random.Rng) -> Hand {
  Hand {
    tool: Tool.all[rng.below(Tool.all.size)],
    radius: F32(2 + rng.below(11)),
    place: vec2(F32(rng.below(120) - 60), F32(rng.below(80) - 40)),
    is_pressed: rng.below(3) > 0,
  }
}

// Tools are used while the machines run, until the sheet is too thin to roll.
test "careless work loses no metal, and uncovers layers only from the top" {
  set_time_limit(10m)
  var session = Session(each(Preset.frost, :midnight).design.stack()), rng = random.new(each(1, 2))
  at_start = volumes(session.shop.piece.sheet)
  for _ in 0..150 {
    layer_counts = session.shop.piece.sheet.cells.map(cell => cell.layers.size)
    session.obey(:begin(Chore.all[rng.below(Chore.all.size)]))
    session.step(random_hand(edit rng), 0.9)
    sheet = session.shop.piece.sheet
    expect volumes(sheet) == at_start
    for at, cell in sheet.cells { expect cell.layers.size <= layer_counts[at] }
  }

  expect session.shop.piece.thickness < 1.5
}

test "presses that miss the sheet don't push a person's work out of Undo's reach" {
  var session = Session([:copper, :silver])
  press(edit session, :drill, 0)
  own = copy session.shop.piece
  session.obey(:bond([:gold, :brass]))
  for _ in 0..12 { press(edit session, :drill, 50) }
  session.obey(:undo)
  expect session.shop.piece.sheet.stack == own.sheet.stack
  expect session.shop.piece == own
}

test "a piece that's put away in the middle of a job comes back with all that was done to it" {
  var session = Session([:copper, :silver])
  session.obey(:begin(:roll))
  session.obey(:begin(:polish))
  press(edit session, :drill, 20)
  var left_alone = copy session
  wait_until_idle(edit left_alone)

  session.obey(each(Order.watch, :bond([:gold, :brass])))
  session.step(none, 0.1)
  session.obey(:undo)
  wait_until_idle(edit session)
  expect session.shop.piece.sheet.shavings == left_alone.shop.piece.sheet.shavings
  expect session.shop.piece == left_alone.shop.piece
}

test "a hole that's drilled during one of the jeweler's jobs can be taken back by itself" {
  var session = Session([:copper, :silver])
  session.obey(:watch)
  while session.shop.job is none { session.step(none, 0.1) }
  stack = copy session.shop.piece.sheet.stack
  press(edit session, :drill, 0)
  wait_until_idle(edit session)
  session.obey(:undo)
  expect session.shop.piece.sheet.stack == stack and session.shop.piece.sheet.shavings.sum() == 0
}

type Frames = Int where 1 <= it <= 30

test "whatever's under way, Undo brings back the piece that was put away" (
  first: Chore,
  next: Chore,
  tool: Tool,
  frames: Frames,
  is_watched: Bool,
) {
  set_time_limit(4m)
  var session = Session([:copper, :silver])
  for chore in [first, next] { session.obey(:begin(chore)) }
  for _ in 0..frames { session.step(none, 0.1) }
  press(edit session, tool, 10)
  var left_alone = copy session

  session.obey(if is_watched { :watch } else { :bond([:gold, :brass]) })
  session.step(none, 0.1)
  session.obey(:undo)
  wait_until_idle(edit session)
  wait_until_idle(edit left_alone)
  expect session.shop.piece.sheet.shavings == left_alone.shop.piece.sheet.shavings
  expect session.shop.piece == left_alone.shop.piece
}

test "whenever a person cuts in on the jeweler, Undo takes back that cut alone" (frames: Frames) {
  set_time_limit(4m)
  var session = Session([:copper, :silver])
  session.obey(:watch)
  for _ in 0..frames { session.step(none, 0.5) }
  var left_alone = copy session
  left_alone.obey(:take_over)

  press(edit session, :drill, 0)
  wait_until_idle(edit session)
  session.obey(:undo)
  wait_until_idle(edit session)
  wait_until_idle(edit left_alone)
  expect session.shop.piece.sheet.shavings == left_alone.shop.piece.sheet.shavings
  expect session.shop.piece == left_alone.shop.piece
}

test "a person has work to lose once they've changed a piece, even if Undo has run out" {
  var session = Session([:copper, :silver])
  session.obey(:watch)
  for _ in 0..30 { session.step(none, 0.2) }
  session.obey(:bond([:gold, :brass]))
  press(edit session, :drill, 50)
  press(edit session, :section, 0)
  expect not session.has_own_work()

  for step in 0..13 { press(edit session, :drill, F32(step) * 4 - 26) }
  while session.can_undo() { session.obey(:undo) }
  expect session.has_own_work()
}

// Returns with room in the queue, and with jobs still to be done.
fn be_refused(edit session: Session) {
  for _ in 0..13 { expect session.obey(:begin(:polish)) }
  expect not session.obey(:begin(:heat))
  for _ in 0..5 { session.step(none, 1) }
  expect not session.obey(:begin(:roll))
}

test "jobs are accepted again once those before a refusal are taken back or put away" {
  var session = Session([:copper, :silver])
  be_refused(edit session)
  session.obey(each(Order.undo, :watch, :bond([:gold, :brass])))
  expect session.obey(:begin(:roll))
}

test "a piece that was put away after a refusal still refuses jobs when it comes back" {
  var session = Session([:copper, :silver])
  be_refused(edit session)
  session.obey(:bond([:gold, :brass]))
  session.obey(:undo)
  expect not session.obey(:begin(:roll))
  wait_until_idle(edit session)
  expect session.obey(:begin(:roll))
}

test "a press on the mat during one of the jeweler's jobs is no step" {
  var session = Session([:copper, :silver])
  session.obey(:watch)
  while session.shop.job is none { session.step(none, 0.1) }
  press(edit session, :drill, 500)
  wait_until_idle(edit session)
  expect not session.has_own_work()
  session.obey(:undo)
  expect session.shop.piece.sheet.stack == [:copper, :silver]
}

// A second Polish changes nothing, but every other job does.
test "during a job that Undo brought back, work is a step just if it changes something itself" (
  action: Action,
  frames: Frames,
) {
  set_time_limit(4m)
  var session = Session([:copper, :silver])
  session.obey(:begin(:polish))
  session.obey(:bond([:gold, :brass]))
  session.obey(:undo)
  for _ in 0..frames { session.step(none, 0.05) }
  match action {
    :use(tool) => press(edit session, tool, -26)
    :miss(tool) => press(edit session, tool, 500)
    :run(chore) => session.obey(:begin(chore))
    else => {}
  }

  wait_until_idle(edit session)
  var steps = 0
  while session.can_undo() {
    session.obey(:undo)
    steps += 1
  }

  is_step = action is :use(_) | :run(_) and action is not :use(:section) | :run(:polish)
  expect steps == if is_step { 2 } else { 1 }
}
