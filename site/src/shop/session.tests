import random
import shading { vec2 }
import ../rules/sheet { Sheet, cell_count }
import ./design { Preset }
import ./tools { Tool }
import ./worker { pressing, use, wait_until_idle }

test "undo takes back one stroke at a time, with its shavings" {
  var session = Session([:copper, :silver])
  use(edit session, :drill, -10, 0)
  after_one = copy session.shop.piece.sheet
  use(edit session, :drill, 10, 0)
  use(edit session, :section, 0, 0)
  session.obey(:undo)
  expect session.shop.piece.sheet == after_one and after_one.shavings.sum() > 0
  session.obey(:undo)
  expect session.shop.piece.sheet.shavings.sum() == 0 and not session.can_undo()
}

test "undo takes back the last twelve steps, and no more" {
  var session = Session([:copper, :silver]), sheets = List<Sheet>()
  for step in 0..14 {
    sheets.push(session.shop.piece.sheet)
    use(edit session, :drill, F32(step) * 4 - 26, 0)
  }

  for step in reverse 2..14 {
    expect session.can_undo() and session.shop.piece.sheet != sheets[step]
    session.obey(:undo)
    expect session.shop.piece.sheet == sheets[step]
  }

  expect not session.can_undo()
  session.obey(:undo)
  expect session.shop.piece.sheet == sheets[2]
}

fn cooled(take piece: Piece) -> Piece {
  piece.cool(10)
  piece
}

type Action =
  | use(Tool)
  | miss(Tool)
  | run(Chore)
  | bond(Preset)
  | change_metals(Preset)
  | take_over
  | undo
  | redo

type Actions = List<Action> where it.size <= 10

test "Undo and Redo agree with plain lists of the earlier and later pieces" (actions: Actions) {
  set_time_limit(2m)
  var session = Session([:copper, :silver]), earlier = List<Piece>(), later = List<Piece>()
  for action in actions {
    before = copy session.shop.piece
    match action {
      :use(tool) => use(edit session, tool, 0, 0)
      :miss(tool) => use(edit session, tool, 500, 0)
      :run(chore) => session.obey(:begin(chore))
      :bond(preset) => session.obey(:bond(preset.design.stack()))
      :change_metals(preset) => session.obey(:change_metals(preset.design.pattern))
      :take_over => session.obey(:take_over)
      :undo => session.obey(:undo)
      :redo => session.obey(:redo)
    }

    wait_until_idle(edit session)
    match action {
      :undo => {
        if not earlier.is_empty() { later.push(before) }
        expect session.shop.piece == (earlier.pop() else before)
      }
      :redo => {
        if not later.is_empty() { earlier.push(before) }
        expect session.shop.piece == (later.pop() else before)
      }
      else => if action is :bond(_) or cooled(session.shop.piece) != cooled(before) {
        earlier.push(before)
        later.clear()
      }
    }

    expect session.can_undo() == not earlier.is_empty()
    expect session.can_redo() == not later.is_empty()
  }
}

test "a job that's begun while the section is being dragged is a step of its own" {
  var session = Session([:copper, :silver])
  use(edit session, :drill, 0, 0)
  drilled = copy session.shop.piece
  hand = pressing(:section, 0, 0)
  session.step(hand, 0.1)
  session.obey(:begin(:grind))
  for _ in 0..3 { session.step(hand, 1) }
  session.step(none, 0.1)
  session.obey(:undo)
  expect session.shop.piece == drilled
}

test "picking another tool while the section is being dragged makes no step" {
  var session = Session([:copper, :silver])
  for tool in [Tool.section, :drill, :drill] { session.step(pressing(tool, 0, 0), 0.1) }

  expect not session.can_undo() and session.shop.piece.sheet.shavings.sum() == 0
}

test "undo never brings back a sheet that's half rolled" {
  var session = Session([:copper, :silver])
  session.obey(:begin(:roll))
  session.step(none, 0.5)
  use(edit session, :drill, 0, 0)
  session.obey(:undo)
  session.step(none, 0.5)
  expect session.shop.piece == Piece([:copper, :silver])
}

test "a press takes over from the jeweler, whose tool doesn't follow it" {
  var session = Session([:copper, :silver])
  for _ in 0..3 { session.obey(:watch) }
  while session.shop.stroke?.tool != :gouge { session.step(none, 0.05) }
  shavings = session.shop.piece.sheet.shavings.sum()
  use(edit session, :punch, 20, 0)
  expect session.jeweler is none and session.shop.piece.sheet.shavings.sum() == shavings
}

test "a person's piece can be had back after watching the jeweler" {
  var session = Session([:copper, :silver])
  use(edit session, :drill, 0, 0)
  own = copy session.shop.piece
  session.obey(:watch)
  for _ in 0..400 { session.step(none, 0.1) }
  expect session.jeweler?.recipe == :eyes
  session.obey(:undo)
  expect session.jeweler is none and session.shop.piece == own
}

test "the jeweler works through all seven patterns, and then starts again" {
  set_time_limit(2m)
  var session = Session.opening(1), titles = List<Text>()
  while titles.size < 8 {
    title = session.jeweler?.recipe.title else panic("nobody has taken over")
    if titles.last() != title { titles.push(title) }
    session.step(none, 0.2)
  }

  expect titles
    == ["Burl", "Eyes", "Ladder", "Flowing grain", "Lattice", "Stars", "Round eyes", "Burl"]
}

fn volumes(sheet: Sheet) -> List<Int> {
  var totals = List.filled_by(sheet.stack.size, layer => Int(sheet.shavings[layer]))
  for cell in sheet.cells {
    for layer, volume in cell.layers { totals[layer] += volume }
  }

  totals
}

fn random_hand(edit rng: random.Rng) -> Hand {
  Hand {
    tool: Tool.all[rng.below(Tool.all.size)],
    radius: F32(2 + rng.below(11)),
    place: vec2(F32(rng.below(120) - 60), F32(rng.below(80) - 40)),
    is_pressed: rng.below(3) > 0,
  }
}

// Tools are used while the machines run, until the sheet is too thin to roll.
test "careless work loses no metal, and uncovers layers only from the top" {
  set_time_limit(10m)
  var session = Session(each(Preset.frost, :midnight).design.stack()), rng = random.new(each(1, 2))
  at_start = volumes(session.shop.piece.sheet)
  for _ in 0..150 {
    layer_counts = session.shop.piece.sheet.cells.map(cell => cell.layers.size)
    session.obey(:begin(Chore.all[rng.below(Chore.all.size)]))
    session.step(random_hand(edit rng), 0.9)
    sheet = session.shop.piece.sheet
    expect volumes(sheet) == at_start
    for at, cell in sheet.cells { expect cell.layers.size <= layer_counts[at] }
  }

  expect session.shop.piece.thickness < 1.5
}

test "presses that miss the sheet don't push a person's work out of Undo's reach" {
  var session = Session([:copper, :silver])
  use(edit session, :drill, 0, 0)
  own = copy session.shop.piece
  session.obey(:bond([:gold, :brass]))
  for _ in 0..12 { use(edit session, :drill, 50, 0) }
  session.obey(:undo)
  expect session.shop.piece.sheet.stack == own.sheet.stack
  expect session.shop.piece == own
}

test "a piece that's put away in the middle of a job comes back with all that was done to it" {
  var session = Session([:copper, :silver])
  session.obey(:begin(:roll))
  session.obey(:begin(:polish))
  use(edit session, :drill, 20, 0)
  var left_alone = copy session
  wait_until_idle(edit left_alone)

  session.obey(each(Order.watch, :bond([:gold, :brass])))
  session.step(none, 0.1)
  session.obey(:undo)
  wait_until_idle(edit session)
  expect session.shop.piece.sheet.shavings == left_alone.shop.piece.sheet.shavings
  expect session.shop.piece == left_alone.shop.piece
}

test "a hole that's drilled during one of the jeweler's jobs can be taken back by itself" {
  var session = Session([:copper, :silver])
  session.obey(:watch)
  while session.shop.job is none { session.step(none, 0.1) }
  stack = copy session.shop.piece.sheet.stack
  use(edit session, :drill, 0, 0)
  wait_until_idle(edit session)
  session.obey(:undo)
  expect session.shop.piece.sheet.stack == stack and session.shop.piece.sheet.shavings.sum() == 0
}

type Frames = Int where 1 <= it <= 30

test "whatever's under way, Undo brings back the piece that was put away" (
  first: Chore,
  next: Chore,
  tool: Tool,
  frames: Frames,
  is_watched: Bool,
) {
  set_time_limit(4m)
  var session = Session([:copper, :silver])
  for chore in [first, next] { session.obey(:begin(chore)) }
  for _ in 0..frames { session.step(none, 0.1) }
  use(edit session, tool, 10, 0, seconds: 0.6)
  var left_alone = copy session

  session.obey(if is_watched { :watch } else { :bond([:gold, :brass]) })
  session.step(none, 0.1)
  session.obey(:undo)
  wait_until_idle(edit session)
  wait_until_idle(edit left_alone)
  expect session.shop.piece.sheet.shavings == left_alone.shop.piece.sheet.shavings
  expect session.shop.piece == left_alone.shop.piece
}

test "whenever a person cuts in on the jeweler, Undo takes back that cut alone" (frames: Frames) {
  set_time_limit(4m)
  var session = Session([:copper, :silver])
  session.obey(:watch)
  for _ in 0..frames { session.step(none, 0.5) }
  var left_alone = copy session
  left_alone.obey(:take_over)

  use(edit session, :drill, 0, 0)
  wait_until_idle(edit session)
  session.obey(:undo)
  wait_until_idle(edit session)
  wait_until_idle(edit left_alone)
  expect session.shop.piece.sheet.shavings == left_alone.shop.piece.sheet.shavings
  expect session.shop.piece == left_alone.shop.piece
}

test "a person has work to lose once they've changed a piece, even if Undo has run out" {
  var session = Session([:copper, :silver])
  session.obey(:watch)
  for _ in 0..30 { session.step(none, 0.2) }
  session.obey(:bond([:gold, :brass]))
  use(edit session, :drill, 50, 0)
  use(edit session, :section, 0, 0)
  expect not session.has_own_work()

  for step in 0..13 { use(edit session, :drill, F32(step) * 4 - 26, 0) }
  while session.can_undo() { session.obey(:undo) }
  expect session.has_own_work()
}

// Returns with room in the queue, and with jobs still to be done.
fn be_refused(edit session: Session) {
  for _ in 0..13 { expect session.obey(:begin(:polish)) }
  expect not session.obey(:begin(:heat))
  for _ in 0..5 { session.step(none, 1) }
  expect not session.obey(:begin(:roll))
}

test "jobs are accepted again once those before a refusal are taken back or put away" {
  var session = Session([:copper, :silver])
  be_refused(edit session)
  session.obey(each(Order.undo, :watch, :bond([:gold, :brass])))
  expect session.obey(:begin(:roll))
}

test "a piece that was put away after a refusal still refuses jobs when it comes back" {
  var session = Session([:copper, :silver])
  be_refused(edit session)
  session.obey(:bond([:gold, :brass]))
  session.obey(:undo)
  expect not session.obey(:begin(:roll))
  wait_until_idle(edit session)
  expect session.obey(:begin(:roll))
}

test "a press on the mat during one of the jeweler's jobs is no step" {
  var session = Session([:copper, :silver])
  session.obey(:watch)
  while session.shop.job is none { session.step(none, 0.1) }
  use(edit session, :drill, 500, 0)
  wait_until_idle(edit session)
  expect not session.has_own_work()
  session.obey(:undo)
  expect session.shop.piece.sheet.stack == [:copper, :silver]
}

// A second Polish changes nothing, but every other job does.
test "during a job that Undo brought back, work is a step just if it changes something itself" (
  action: Action,
  frames: Frames,
) {
  set_time_limit(4m)
  var session = Session([:copper, :silver])
  session.obey(:begin(:polish))
  session.obey(:bond([:gold, :brass]))
  session.obey(:undo)
  for _ in 0..frames { session.step(none, 0.05) }
  match action {
    :use(tool) => use(edit session, tool, -26, 0, seconds: 0.6)
    :miss(tool) => use(edit session, tool, 500, 0, seconds: 0.6)
    :run(chore) => session.obey(:begin(chore))
    else => {}
  }

  wait_until_idle(edit session)
  can_redo = session.can_redo()
  var steps = 0
  while session.can_undo() {
    session.obey(:undo)
    steps += 1
  }

  is_step = action is :use(_) | :run(_) and action is not :use(:section) | :run(:polish)
  expect steps == (if is_step { 2 } else { 1 }) and can_redo == not is_step
}

test "Redo brings back what Undo took, step by step, and then has nothing more" {
  var session = Session([:copper, :silver]), pieces = List<Piece>()
  for step in 0..14 {
    use(edit session, :drill, F32(step) * 4 - 26, 0)
    pieces.push(session.shop.piece)
  }

  curls = copy session.shop.litter.curls
  expect not session.can_redo() and not curls.is_empty()
  while session.can_undo() { session.obey(:undo) }
  for piece in pieces[2..] {
    expect session.can_redo()
    session.obey(:redo)
    expect session.shop.piece == piece
  }

  session.obey(:redo)
  expect not session.can_redo() and session.shop.piece == pieces[13]
  expect session.shop.litter.curls == curls
}

test "a press that's still down on the mat doesn't stand in the way of Redo" {
  var session = Session([:copper, :silver])
  use(edit session, :drill, 0, 0)
  drilled = copy session.shop.piece
  session.obey(:undo)
  session.step(pressing(:drill, 50, 0), 0.1)
  session.obey(:redo)
  expect session.shop.piece == drilled
}

test "Redo never drops a job that has been accepted" {
  var session = Session([:copper, :silver])
  use(edit session, :drill, 0, 0)
  session.obey(:undo)
  session.obey(:begin(:roll))
  session.obey(:redo)
  wait_until_idle(edit session)
  expect session.shop.piece.thickness < 5.7 and not session.can_redo()
}

test "jobs that Redo brings back still refuse any more, and are still one step with later ones" {
  var session = Session([:copper, :silver])
  be_refused(edit session)
  session.obey(:undo)
  session.obey(:redo)
  expect not session.obey(:begin(:roll))
  use(edit session, :drill, 0, 0)
  wait_until_idle(edit session)
  session.obey(:undo)
  expect session.shop.piece == Piece([:copper, :silver]) and not session.can_undo()
}

test "a groove that Redo brings back doesn't follow another press" {
  var session = Session([:copper, :silver])
  for x in [-20, -10] { session.step(pressing(:gouge, F32(x), 0), 0.1) }

  grooved = copy session.shop.piece.sheet
  session.obey(:undo)
  session.step(none, 0.1)
  on_mat = pressing(:gouge, 50, 0)
  session.step(on_mat, 0.1)
  session.obey(:redo)
  session.step(on_mat, 0.1)
  expect session.shop.piece.sheet.cells[cell_count / 2..] == grooved.cells[cell_count / 2..]
}

type Few = Int where 1 <= it <= 4

type Event =
  | order(Chore)
  | hold(Tool, frames: Few)
  | rest(frames: Few)
  | bond
  | change_metals(Preset)
  | watch

type Events = List<Event> where it.size <= 5

// Returns the hand, if the last event left it pressing.
fn play(edit session: Session, events: [Event]) -> Hand? {
  var hand: Hand? = none
  for k, event in events {
    if event is not :order(_) { hand = none }
    session.step(hand, 0.05)
    match event {
      :order(chore) => session.obey(:begin(chore))
      :hold(tool, frames) => for frame in 0..frames {
        hand = pressing(tool, F32(3 * frame), F32(9 * k - 20), radius: 4)
        session.step(hand, 0.05)
      }
      :rest(frames) => for _ in 0..frames * frames { session.step(none, 0.2) }
      :bond => session.obey(:bond([:gold, :brass]))
      :change_metals(preset) => session.obey(:change_metals(preset.design.pattern))
      :watch => session.obey(:watch)
    }
  }

  hand
}

test "whatever's under way, Undo and then Redo leave the piece as if neither had been pressed" (
  before: Events,
  undos: Few,
  pause: Few,
  after: Events,
) {
  set_time_limit(6m)
  var session = Session([:copper, :silver])
  hand = play(edit session, before)
  var left_alone = copy session
  for order in List.filled(undos, Order.undo) + List.filled(undos, Order.redo) {
    // What Undo brings back has time to go on, and the hand stays as it was.
    for _ in 1..if session.can_redo() { pause } else { 1 } { session.step(hand, 0.3) }
    session.obey(order)
  }

  carry_on(edit session, hand, after)
  carry_on(edit left_alone, hand, after)
  expect session.shop.piece.sheet.shavings == left_alone.shop.piece.sheet.shavings
  expect session.shop.piece == left_alone.shop.piece
  expect session.shop.litter == left_alone.shop.litter and not session.can_redo()
}

fn carry_on(edit session: Session, hand: Hand?, events: [Event]) {
  for _ in 0..3 { session.step(hand, 0.1) }
  _ = play(edit session, events)
  session.obey(:take_over)
  wait_until_idle(edit session)
}

test "Undo and Redo at any moment of the jeweler's work leave it to go on just as it would have" (
  frames: Frames,
) {
  set_time_limit(4m)
  var session = Session([:copper, :silver])
  for _ in 0..2 { session.obey(:watch) }
  for _ in 0..frames { session.step(none, 0.1) }
  var left_alone = copy session
  session.obey(:undo)
  session.step(none, 0.1)
  session.obey(:redo)
  for _ in 0..10 {
    session.step(none, 0.1)
    left_alone.step(none, 0.1)
  }

  expect session.jeweler == left_alone.jeweler and session.shop.piece == left_alone.shop.piece
}

test "taking back a hole doesn't end a refusal while the jobs that were accepted go on" {
  var session = Session([:copper, :silver])
  for _ in 0..13 { session.obey(:begin(:polish)) }
  session.obey(:bond([:gold, :brass]))
  session.obey(:undo)
  expect not session.obey(:begin(:heat))
  use(edit session, :drill, 0, 0)
  session.obey(:undo)
  for _ in 0..5 { session.step(none, 1) }
  expect not session.shop.is_idle() and not session.obey(:begin(:roll))
}

test "a job that the jeweler left doesn't keep up a refusal once a person's are taken back" {
  var session = Session([:copper, :silver])
  session.obey(:watch)
  while session.shop.job is none { session.step(none, 0.1) }
  for k in 0..13 { expect session.obey(:begin(:polish)) == (k < 12) }
  session.obey(:undo)
  expect session.shop.job is not none and session.obey(:begin(:roll))
}

fn order_rolls_to_five(edit session: Session) {
  session.obey(:set_stop(5000))
  for chore in [Chore.roll, :heat, :roll, :roll] { session.obey(:begin(chore)) }
  session.step(none, 0.5)
  session.obey(:set_stop(1400))
}

// A third pass would have spoiled the polish.
test "a Roll keeps its stop while it waits and through Undo and Redo, or is skipped" {
  var session = Session([:copper, :silver])
  order_rolls_to_five(edit session)
  for order in each<List<Order>>([], [:undo, :redo], [:bond([:gold, :brass]), :undo]) {
    session.obey(order)
    session.step(none, 0.1)
  }

  session.obey(:begin(:polish))
  session.obey(:set_stop(5000))
  session.obey(:begin(:roll))
  session.obey(:set_stop(1400))
  wait_until_idle(edit session)
  expect session.shop.piece.sheet.cells.all(cell => cell.thickness() == 5000)
  expect session.shop.piece.finishes[0].polish == 1

  while session.can_undo() { session.obey(:undo) }
  expect session.shop.piece == Piece([:copper, :silver]) and session.stop == 1400
}

test "the jeweler ignores a person's stop, and isn't sent away by it" {
  var session = Session([:copper, :silver])
  session.obey(:watch)
  session.obey(:set_stop(6000))
  while session.jeweler?.is_admiring() == false { session.step(none, 0.2) }
  expect session.jeweler is not none and session.shop.piece.thickness < 3.7 and session.stop == 6000
}

// Leaves thirteen jobs in hand, and a copy of them on each side of a change of metals.
fn change_metals_amid_jobs() -> Session {
  var session = Session([:copper, :silver])
  for _ in 0..13 { session.obey(:begin(:polish)) }
  session.obey(:change_metals([:gold]))
  session.obey(:change_metals([:brass]))
  session
}

test "a refusal stands when a change of metals is undone or redone, until the jobs are done" {
  var session = change_metals_amid_jobs()
  (before, after) = each<(List<Order>, List<Order>)>(
    ([], [:undo]),
    ([], [:undo, :undo]),
    ([:undo], [:redo]),
    ([], [:change_metals([:silver])]),
  )
  for order in before { session.obey(order) }
  expect not session.obey(:begin(:heat))
  for order in after { session.obey(order) }
  for _ in 0..5 { session.step(none, 1) }
  expect not session.obey(:begin(:roll))
  wait_until_idle(edit session)
  expect session.obey(:begin(:roll))
}

test "a refusal on another piece doesn't hold up the jobs of one that comes back" {
  var session = change_metals_amid_jobs()
  session.obey(:bond([:gold, :brass]))
  be_refused(edit session)
  for _ in 0..2 { session.obey(:undo) }
  for _ in 0..5 { session.step(none, 1) }
  expect not session.shop.is_idle() and session.obey(:begin(:roll))
}
