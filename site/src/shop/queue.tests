// Tests that jobs are done in the order that they were asked for, and of when one is refused.
import ../rules/mill { can_roll }
import ./design { Preset }
import ./inputs { Input, catch_up }
import ./piece { Piece }
import ./session { Order, Session, first_stop }
import ./worker { classic, frame, gauges, nth_tap, panel, use, wait_until_idle }
import ./workshop { Workshop }

// ## Their order

test "jobs wait their turn" {
  var shop = Workshop([:copper, :silver])
  shop.begin(:heat, first_stop)
  shop.begin(:polish, first_stop)
  shop.step(none, 1)
  expect shop.job?.chore == :heat and shop.piece.finishes[0].polish == 0
  for _ in 0..3 { shop.step(none, 1) }
  expect shop.job is none and shop.piece.finishes[0].polish == 1
}

test "twelve jobs can wait behind the first, and are done in the order that they were asked for" {
  var shop = Workshop([:copper, :silver]), done = List<Chore>()
  chores = List.filled_by(13, k => Chore.all[k % 6])
  for chore in chores { expect shop.begin(chore, first_stop) }
  expect not shop.begin(:roll, first_stop)
  while not shop.is_idle() {
    shop.step(none, 0.1)
    done.push(shop.job?.chore else panic("no job is that quick"))
    shop.step(none, 10)
  }

  expect done == chores
}

type Count = Int where 1 <= it <= 15
type Burst = List<Chore> where 1 <= it.size <= 3

// A burst's chores are ordered in turn, until there have been `count` of them.
type Event = order(burst: Burst, count: Count) | finish(count: Count) | begin_next
type Events = List<Event> where it.size <= 6

// Runs the first of the jobs that were accepted, which has to be this one.
fn finish(edit shop: Workshop, chore: Chore) {
  is_skipped = shop.job is none and chore is :roll and not can_roll(shop.piece.sheet, first_stop)
  shop.step(none, 0.01)
  expect shop.job?.chore == if is_skipped { none } else { chore }
  if not is_skipped { shop.step(none, 10) }
}

test "whenever jobs are ordered, they're done in order, and none with an earlier one missing" (
  events: Events,
) {
  set_time_limit(4m)
  var shop = Workshop([:copper, :silver]), accepted = List<Chore>(), has_refused = false
  for event in events {
    match event {
      :order(burst, count) => for k in 0..count {
        has_refused = accepted.size == 13 or (has_refused and not accepted.is_empty())
        expect shop.begin(burst[k % burst.size], first_stop) == not has_refused
        if not has_refused { accepted.push(burst[k % burst.size]) }
      }
      :finish(count) => for _ in 0..min(count, accepted.size) {
        finish(edit shop, accepted.remove(0))
      }
      :begin_next => if can_roll(shop.piece.sheet, first_stop) { shop.step(none, 0.01) }
    }
  }

  for chore in accepted { finish(edit shop, chore) }
  expect shop.is_idle()
}

test "a new stack stops the jobs that were meant for the old one" {
  var shop = Workshop([:copper, :silver])
  for _ in 0..2 { shop.begin(:grind, first_stop) }
  shop.step(none, 1)
  shop.put_on_bench(Piece([:gold, :brass, :gold]))
  shop.step(none, 1)
  expect shop.piece.sheet.shavings == [0, 0, 0] and shop.litter.curls.is_empty()
}

// ## Refusals

test "a refusal is reported in the frame that the job was ordered in, behind any number of taps" {
  var session = classic(), inputs = List<Input>()
  for k in 0..13 {
    inputs.extend(nth_tap(:punch, k) + [Input.order(:begin(:polish))])
  }

  expect catch_up(edit session, inputs + [Input.order(:begin(:heat))]) == [:heat]
}

// Returns with room in the queue, and with jobs still to be done.
fn be_refused(edit session: Session) {
  for _ in 0..13 { expect session.obey(:begin(:polish)) }
  expect not session.obey(:begin(:heat))
  for _ in 0..5 { session.step(none, 1) }
  expect not session.obey(:begin(:roll))
}

test "jobs are accepted again once those before a refusal are taken back or put away" {
  var session = Session([:copper, :silver])
  be_refused(edit session)
  session.obey(each(Order.undo, :watch, :bond([:gold, :brass])))
  expect session.obey(:begin(:roll))
}

test "a piece that was put away after a refusal still refuses jobs when it comes back" {
  var session = Session([:copper, :silver])
  be_refused(edit session)
  session.obey(:bond([:gold, :brass]))
  session.obey(:undo)
  expect not session.obey(:begin(:roll))
  wait_until_idle(edit session)
  expect session.obey(:begin(:roll))
}

test "jobs that Redo brings back still refuse any more, and are still one step with later ones" {
  var session = Session([:copper, :silver])
  be_refused(edit session)
  session.obey(:undo)
  session.obey(:redo)
  expect not session.obey(:begin(:roll))
  use(edit session, :drill, 0, 0)
  wait_until_idle(edit session)
  session.obey(:undo)
  expect session.shop.piece == Piece([:copper, :silver]) and not session.can_undo()
}

test "taking back a hole doesn't end a refusal while the jobs that were accepted go on" {
  var session = Session([:copper, :silver])
  for _ in 0..13 { session.obey(:begin(:polish)) }
  session.obey(:bond([:gold, :brass]))
  session.obey(:undo)
  expect not session.obey(:begin(:heat))
  use(edit session, :drill, 0, 0)
  session.obey(:undo)
  for _ in 0..5 { session.step(none, 1) }
  expect not session.shop.is_idle() and not session.obey(:begin(:roll))
}

test "a job that the jeweler left doesn't keep up a refusal once a person's are taken back" {
  var session = Session([:copper, :silver])
  session.obey(:watch)
  while session.shop.job is none { session.step(none, 0.1) }
  for k in 0..13 { expect session.obey(:begin(:polish)) == (k < 12) }
  session.obey(:undo)
  expect session.shop.job is not none and session.obey(:begin(:roll))
}

// Leaves thirteen jobs in hand, and a copy of them on each side of a change of metals.
fn change_metals_amid_jobs() -> Session {
  var session = Session([:copper, :silver])
  for _ in 0..13 { session.obey(:begin(:polish)) }
  session.obey(:change_metals([:gold]))
  session.obey(:change_metals([:brass]))
  session
}

test "a refusal stands when a change of metals is undone or redone, until the jobs are done" {
  var session = change_metals_amid_jobs()
  (before, after) = each<(List<Order>, List<Order>)>(
    ([], [:undo]),
    ([], [:undo, :undo]),
    ([:undo], [:redo]),
    ([], [:change_metals([:silver])]),
  )
  for order in before { session.obey(order) }
  expect not session.obey(:begin(:heat))
  for order in after { session.obey(order) }
  for _ in 0..5 { session.step(none, 1) }
  expect not session.obey(:begin(:roll))
  wait_until_idle(edit session)
  expect session.obey(:begin(:roll))
}

test "a refusal on another piece doesn't hold up the jobs of one that comes back" {
  var session = change_metals_amid_jobs()
  session.obey(:bond([:gold, :brass]))
  be_refused(edit session)
  for _ in 0..2 { session.obey(:undo) }
  for _ in 0..5 { session.step(none, 1) }
  expect not session.shop.is_idle() and session.obey(:begin(:roll))
}

test "once the jobs that waited are taken back, a refusal doesn't stand behind the one that's left" {
  var session = classic()
  frame(edit session, [:order(:begin(:roll))], 0.5)
  frame(edit session, [:order(:change_metals(Preset.midnight.design.pattern))], 0.1)
  chores = List.filled(12, Chore.polish) + [Chore.heat]
  expect catch_up(edit session, chores.map(chore => Input.order(:begin(chore)))) == [:heat]
  frame(edit session, [:order(:undo), :order(:begin(:roll))], 0.1)
  expect session.shop.job?.chore == :roll and session.shop.queue.waiting() == [:roll]

  // Nor does it come back with the jobs that were accepted since.
  var redone = copy session
  frame(edit redone, [:order(:undo), :order(:redo), :order(:begin(:heat))], 0.1)

  wait_until_idle(edit session)
  expect gauges(session) == "87 by 56 by 4.5, 0%"
  expect panel(session).accounts.map(((metal, _)) => metal) == [:gold, :shakudo]
  expect session.shop.piece.finishes.all(finish => finish.polish == 0)
}

test "a refusal still stands when Redo brings back the last of the jobs that were before it" {
  var session = Session([:copper, :silver])
  be_refused(edit session)
  while not session.shop.queue.waiting().is_empty() { session.step(none, 1) }
  for order in [Order.undo, :redo] { session.obey(order) }
  expect not session.obey(:begin(:roll))
}
