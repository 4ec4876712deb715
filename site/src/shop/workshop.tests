import shading { vec2 }
import ../rules/sheet { index_of }
import ./session { Session }
import ./worker { drag, pressing, run }

fn drill_at(x: F32, is_pressed: Bool) -> Hand {
  Hand { tool: :drill, radius: 4, place: vec2(x, 0), is_pressed }
}

test "a tap drills a hole where it fell, even if the hand moves on" {
  var shop = Workshop([:copper, :silver])
  shop.step(drill_at(0, true), 0.02)
  for _ in 0..30 { shop.step(drill_at(20, false), 0.02) }
  expect shop.stroke is none
  expect shop.piece.top_at(index_of(112, 56)) < 4.5 and shop.piece.top_at(index_of(192, 56)) == 7
}

test "jobs wait their turn" {
  var shop = Workshop([:copper, :silver])
  shop.begin(:heat)
  shop.begin(:polish)
  shop.step(none, 1)
  expect shop.job?.chore == :heat and shop.piece.finishes[0].polish == 0
  for _ in 0..3 { shop.step(none, 1) }
  expect shop.job is none and shop.piece.finishes[0].polish == 1
}

test "twelve jobs can wait behind the first, and are done in the order that they were asked for" {
  var shop = Workshop([:copper, :silver]), done = List<Chore>()
  chores = List.filled_by(13, k => Chore.all[k % 6])
  for chore in chores { expect shop.begin(chore) }
  expect not shop.begin(:roll)
  while not shop.is_idle() {
    shop.step(none, 0.1)
    done.push(shop.job?.chore else panic("no job is that quick"))
    shop.step(none, 10)
  }

  expect done == chores
}

type Count = Int where 1 <= it <= 15
type Burst = List<Chore> where 1 <= it.size <= 3

// A burst's chores are ordered in turn, until there have been `count` of them.
type Event = order(burst: Burst, count: Count) | finish(count: Count) | begin_next
type Events = List<Event> where it.size <= 6

// Runs the first of the jobs that were accepted, which has to be this one.
fn finish(edit shop: Workshop, chore: Chore) {
  is_skipped = shop.job is none and chore is :roll and not can_roll(shop.piece.sheet, 1400)
  shop.step(none, 0.01)
  expect shop.job?.chore == if is_skipped { none } else { chore }
  if not is_skipped { shop.step(none, 10) }
}

test "whenever jobs are ordered, they're done in order, and none with an earlier one missing" (
  events: Events,
) {
  set_time_limit(4m)
  var shop = Workshop([:copper, :silver]), accepted = List<Chore>(), has_refused = false
  for event in events {
    match event {
      :order(burst, count) => for k in 0..count {
        has_refused = accepted.size == 13 or (has_refused and not accepted.is_empty())
        expect shop.begin(burst[k % burst.size]) == not has_refused
        if not has_refused { accepted.push(burst[k % burst.size]) }
      }
      :finish(count) => for _ in 0..min(count, accepted.size) {
        finish(edit shop, accepted.remove(0))
      }
      :begin_next => if can_roll(shop.piece.sheet, 1400) { shop.step(none, 0.01) }
    }
  }

  for chore in accepted { finish(edit shop, chore) }
  expect shop.is_idle()
}

test "a new stack stops the drill that was finishing a hole in the old one" {
  var shop = Workshop([:copper, :silver])
  shop.step(drill_at(0, true), 0.02)
  shop.put_on_bench(Piece([:gold, :brass]))
  shop.step(none, 1)
  expect shop.piece.sheet.shavings == [0, 0]
}

test "the sheet is measured again when a tool is lifted" {
  var shop = Workshop([:copper, :silver])
  shop.step(drill_at(0, true), 1)
  shop.step(none, 0.02)
  expect 6.9 < shop.piece.thickness < 6.99
}

test "a new stack stops the jobs that were meant for the old one" {
  var shop = Workshop([:copper, :silver])
  for _ in 0..2 { shop.begin(:grind) }
  shop.step(none, 1)
  shop.put_on_bench(Piece([:gold, :brass, :gold]))
  shop.step(none, 1)
  expect shop.piece.sheet.shavings == [0, 0, 0] and shop.litter.curls.is_empty()
}

test "a quick second tap isn't lost while the first is still drilling, and nor is the first" {
  var shop = Workshop([:copper, :silver])
  shop.step(drill_at(0, true), 0.02)
  shop.step(none, 0.02)
  shop.step(drill_at(20, true), 0.02)
  for _ in 0..30 { shop.step(none, 0.02) }
  expect shop.piece.top_at(index_of(192, 56)) < 4.5
  expect shop.piece.top_at(index_of(112, 56)) < 4.5
}

test "a heated sheet cools by itself, and then hardens in the rollers as it did before" {
  var shop = Workshop([:copper, :silver])
  shop.begin(:roll)
  shop.step(none, 3)
  after_one_pass = shop.piece.sheet.cells[0].work
  for chore in [Chore.heat, :roll] {
    shop.begin(chore)
    for _ in 0..5 { shop.step(none, 1) }
    expect not shop.piece.is_warm
  }

  expect after_one_pass > 200_000 and (shop.piece.sheet.cells[0].work - after_one_pass).abs() < 5000
}

// A billet reaches 27.875 mm to either side, and 27.75 to the front and the back.
test "the section runs the way that it was dragged, and a tap takes it along the whole sheet" {
  var session = Session([:copper, :silver])
  drag(edit session, :section, 4, vec2(27.875, -27.75), vec2(0, 13.875))
  expect session.shop.line == Line { from: vec2(1, -1), to: vec2(0, 0.5) }
  drag(edit session, :section, 4, vec2(5, -13.875), vec2(6, -13))
  expect session.shop.line == Line { from: vec2(-1.04, -0.5), to: vec2(1.04, -0.5) }
}

test "a roll that's ordered when the sheet is as thin as it goes doesn't spoil its polish" {
  var session = Session([:copper, :silver])
  for _ in 0..8 { run(edit session, [:heat, :roll]) }
  run(edit session, [:polish])
  finished = copy session.shop.piece
  run(edit session, [:roll])
  expect session.shop.piece.finishes[0].polish == 1
  expect session.shop.piece == finished
}

type Frames = Int where 1 <= it <= 25

// The taps are too far apart for one to reach the other's mark.
fn after_taps(tool: Tool, frames_between: Int) -> Piece {
  var shop = Workshop([:copper, :silver])
  shop.step(pressing(tool, -15, 0, radius: 4), 0.02)
  for _ in 0..frames_between { shop.step(none, 0.02) }
  shop.step(pressing(:gouge, 15, 0, radius: 4), 0.02)
  while not shop.is_idle() { shop.step(none, 0.02) }
  shop.piece
}

test "a tap does the same to the sheet however soon the next one comes" (
  tool: Tool,
  frames: Frames,
) {
  set_time_limit(2m)
  (hurried, unhurried) = (after_taps(tool, frames).sheet, after_taps(tool, 50).sheet)
  expect hurried.cells.map(cell => cell.top()).sum()
    == unhurried.cells.map(cell => cell.top()).sum()
  expect hurried == unhurried
}

test "a second hammering falls differently from the first" {
  var session = Session([:copper, :silver])
  run(edit session, [:hammer])
  first = copy session.shop.piece
  session.obey(:bond([:copper, :silver]))
  run(edit session, [:hammer])
  expect session.shop.piece.sheet != first.sheet
}
