// All that happens on the bench, from one moment to the next.
import shading { Vec2, random, vec2 }
import ../rules/metals { Stack }
import ../rules/mill { Pass, Stop, can_roll }
import ../rules/sheet { is_cold_worked_from, is_made_from, is_unheated_from }
import ./jobs { Chore, Job }
import ./layout { Bounds }
import ./litter { Litter, Source }
import ./piece { Piece }
import ./queue { Queue, Request }
import ./section { Line }
import ./tools { Stroke, Tool }

// The tool that someone is holding, and where.
pub data Hand { tool: Tool, radius: F32, place: Vec2, is_pressed: Bool }

// A piece and its shavings, with the work that was still to be done to it. That goes on when it's
// restored, so Undo and Redo never leave a sheet half rolled or a hole half drilled.
pub type Snapshot {
  pub readonly piece: Piece,
  litter: Litter,
  stroke: Stroke? = none,
  job: Job? = none,
  queue: Queue = Queue(),
}
  claim if @job is some(job) { is_as_ordered(job, @queue) }
  claim if @job?.chore == :turn { @stroke is none }

// The job under way is the first that was asked for, and its rollers are no closer than its stop.
spec fn is_as_ordered(job: Job, queue: Queue) -> Bool {
  request = queue.requests.first() else return false
  job.chore == request.chore
    and if job.pass() is some(pass) { pass.stop == request.stop and pass.gap >= request.stop }
}

pub spec fn Snapshot.is_of(self, shop: Workshop) -> Bool {
  identical(@piece.sheet, shop.piece.sheet)
    and identical(@piece.finishes, shop.piece.finishes)
    and identical(@litter, shop.litter)
    and identical(@job, shop.job)
    and identical(@queue, shop.queue)
}

// - `job` is the first in the `queue`, once that has started.
// - `version` goes up whenever the piece changes, so that a still one needn't be sent to the GPU
//   again.
// - Jobs and presses are numbered in turn. `asked` is the latest number, and `last_to_change` is
//   the highest of those that have changed the piece.
// - `press` is the number of the press that's down. A stroke has the number of the press that began
//   it, and only follows the hand while the two match.
pub type Workshop {
  pub readonly piece: Piece,
  pub readonly litter: Litter,
  pub readonly line: Line = Line.lengthwise(vec2(0, 0)),
  pub readonly stroke: Stroke? = none,
  pub readonly job: Job? = none,
  pub readonly queue: Queue = Queue(),
  pub readonly time: F32 = 0,
  pub readonly version: Int = 0,
  pub readonly asked: Int = 0,
  pub readonly press: Int? = none,
  last_to_change: Int = 0,
  seed: Int,
}
  claim if @job is some(job) { is_as_ordered(job, @queue) }
  claim if @job?.chore == :turn { @stroke is none }
  claim every pub method {
    @version > old @version or (@version == old @version and identical(@piece, old @piece))
  }
  claim every pub method except [change_metals, finish_tap, put_on_bench, restore, step] {
    identical(@piece.sheet, (old @piece).sheet)
  }

pub fn Workshop.new(stack: Stack, seed: Int = 0) -> Workshop {
  piece = Piece(stack)
  Workshop { litter: Litter(piece), piece, seed }
}

// Jobs are done one at a time, in the order that they were asked for. Returns false if this one is
// refused.
pub fn Workshop.begin(edit self, chore: Chore, stop: Stop) -> ignorable Bool {
  number = @next_number()
  @queue.add(Request { chore, number, stop })
}

// The hammer's fall depends on its job's number, so taking one more or less changes later patterns.
fn Workshop.next_number(edit self) -> Int {
  @asked += 1
  @asked
}

pub fn Workshop.is_idle(self) -> Bool { @stroke is none and @queue.is_empty() }

pub fn Workshop.swing(self) -> F32 { @job?.swing() else 0 }

// Drawing a section keeps the hand busy, but does nothing to the piece.
pub fn Workshop.is_changing_piece(self) -> Bool {
  not @queue.is_empty() or (@stroke?.tool else :section) != :section
}

// Whether a job or a press that came after this number has changed the piece, or is a job that
// still may.
pub fn Workshop.has_work_after(self, number: Int) -> Bool {
  @last_to_change > number or @queue.requests.any(request => request.number > number)
}

// Whatever was being done to the last piece stops.
pub fn Workshop.put_on_bench(edit self, take piece: Piece) {
  @restore(Snapshot { litter: Litter(piece), piece })
}

// Jobs go on, and so does a tap. A press that's still down is let go, or it would go on marking the
// piece that Undo brings back.
pub fn Workshop.change_metals(edit self, stack: Stack) {
  require stack.size == @piece.sheet.stack.size

  @piece.change_metals(stack)
  @version += 1
  @let_go_of_press()
}

// Drawing a section is no part of the piece's work.
pub fn Workshop.snapshot(self) -> Snapshot {
  stroke = if @stroke?.tool == :section { none } else { @stroke }
  Snapshot { piece: @piece, litter: @litter, stroke, job: @job, queue: @queue }
}

// `is_held` says that a hand which had left the bench is back on the snapshot's tool.
pub fn Workshop.restore(edit self, take snapshot: Snapshot, is_held: Bool = false) {
  Snapshot { piece, litter, stroke, job, queue } = take snapshot
  if is_held { @press = stroke?.number }
  (@piece, @litter, @stroke, @job) = (piece, litter, stroke, job)
  @queue.bring_back(queue)
  @version += 1
}

// Whether a flame is at work, or is next in line.
pub spec fn has_flame(shop: Workshop, hand: Hand?) -> Bool {
  (hand?.tool == :torch and hand?.is_pressed == true)
    or shop.stroke?.tool == :torch
    or shop.queue.requests.first()?.chore == :heat
}

pub fn Workshop.step(edit self, hand: Hand?, seconds: F32) {
  // However tools and jobs overlap, it's still the same sheet, and stays hard until it's heated.
  claim is_made_from(@piece.sheet, (old @piece).sheet)
  claim has_flame(old self, hand) or is_unheated_from(@piece.sheet, (old @piece).sheet)

  // Nothing marks a sheet that's turning, whatever the hand does, and nothing else turns it.
  claim if (old @job)?.chore == :turn {
    identical(@piece.sheet.cells, (old @piece).sheet.cells)
      and @piece.sheet.shavings == (old @piece).sheet.shavings
  }

  claim @piece.sheet.lie == (old @piece).sheet.lie or (old @queue).requests.first()?.chore == :turn

  // However a roll was ordered, it only starts on a sheet that the rollers would touch.
  claim before Job.new(chore, piece, stop, _) { chore is not :roll or can_roll(piece.sheet, stop) }

  // The rollers never close past the stop that their roll was ordered with.
  claim before Pass.step(pass, _) { pass.gap >= (old @queue).requests[0].stop }

  // A job only leaves the queue from its front, once it's done or has nothing to press on.
  claim identical(@queue, old @queue) or @queue.requests == (old @queue).requests[1..]
  claim before Queue.finish_first(queue) {
    last Job.is_done returned true
      or (last can_roll(stop: queue.requests[0].stop) returned false
        and queue.requests.first()?.chore == :roll)
  }

  // Time alone does nothing to it.
  claim if old @is_idle() and hand?.is_pressed != true {
    identical(@piece.sheet, (old @piece).sheet)
  }

  @time += seconds
  if @piece.is_warm {
    @piece.cool(seconds)
    @version += 1
  }

  @use_hand(hand, seconds)
  @run_job(seconds)
  @litter.step(@piece, seconds)
}

// While a tool is at work it stays with its mark, wherever the hand has got to.
pub fn Workshop.as_used(self, hand: Hand) -> Hand {
  stroke = @stroke else return hand
  Hand { tool: stroke.tool, radius: stroke.radius, place: stroke.place, is_pressed: true }
}

fn Workshop.run_job(edit self, seconds: F32) {
  proved require if @queue.requests.first()?.chore == :turn { @stroke is none }

  Request { chore, number, stop } = @queue.requests.first() else return
  if @job is none {
    if chore is :roll and not can_roll(@piece.sheet, stop) { return @queue.finish_first() }

    // The hammer falls the same way however long it has waited, even through an Undo.
    @job = Job(chore, @piece, stop, seed: random(@seed + number) * 200)
  }

  if edit @job is some(job) {
    changes_before = @piece.changes
    job.step(edit @piece, seconds)
    Bounds { back, front, .. } = @piece.layout.bounds()
    place = vec2(job.x, (back + front) / 2)
    @note_work(number, changes_before, Source { place, spread: (front - back) / 2, scatter: 2.3 })
  }

  if @job?.is_done() == true {
    @job = none
    @queue.finish_first()
  }
}

// Follows up the work that a job or the hand has just done, which counts toward `number`.
fn Workshop.note_work(edit self, number: Int, changes_before: Int, source: Source) {
  if @piece.changes > changes_before { @last_to_change = max(@last_to_change, number) }
  @litter.throw(@piece, source)
  @version += 1
}

// ## Presses and taps

fn Workshop.use_hand(edit self, hand: Hand?, seconds: F32) {
  claim is_made_from(@piece.sheet, (old @piece).sheet)
    and @piece.sheet.lie == (old @piece).sheet.lie
  claim has_flame(old self, hand) or is_cold_worked_from(@piece.sheet, (old @piece).sheet)
  claim if @queue.requests.first()?.chore == :turn {
    @stroke is none and (old @stroke is not none or identical(@piece.sheet, (old @piece).sheet))
  }

  // A turn ends a stroke as if it had been let go.
  if @is_turning() {
    @finish_tap()
    @lift_tool()
  }

  // A press makes only one stroke, so one that's held through an Undo doesn't start all over again.
  pressing = if hand?.is_pressed == true { hand } else { none }
  if pressing is some(it) and @press is none { @begin_press(it) }
  if pressing is none { @press = none }

  prove has_flame(old self, hand)
    or (@stroke?.tool != :torch and is_cold_worked_from(@piece.sheet, (old @piece).sheet))
  @step_stroke(if @press == @stroke?.number { pressing?.place } else { none }, seconds)
}

fn Workshop.is_turning(self) -> Bool { @queue.requests.first()?.chore == :turn }

// The last tap's stroke may have outlasted it, so that's finished first. A press during a turn
// makes no stroke.
fn Workshop.begin_press(edit self, hand: Hand) {
  @finish_tap()
  number = @next_number()
  @press = number
  if not @is_turning() {
    @stroke = Stroke(hand.tool, hand.radius, hand.place, number: number)
  }
}

// No stroke has the new number, so none follows the press, even one that Undo brings back. If the
// press were cleared instead, the next frame would take it for a new one, and begin a stroke.
fn Workshop.let_go_of_press(edit self) {
  if @press is not none { @press = @next_number() }
}

// `target` is where the hand is. It's none once the stroke has been let go, which then runs on for
// what's left of a tap's time.
fn Workshop.step_stroke(edit self, target: Vec2?, seconds: F32) {
  if edit @stroke is some(stroke) {
    changes_before = @piece.changes
    if target is some(place) {
      stroke.step(edit @piece, place, seconds)
    } else {
      stroke.run_on(edit @piece, seconds)
    }

    if stroke.tool is :section { @line = line_of(stroke, @piece) }
    @note_stroke(changes_before, stroke.place)
  }

  if target is none and @stroke?.can_end() == true { @lift_tool() }
}

// Has the stroke that's under way do all that a tap would, at once.
pub fn Workshop.finish_tap(edit self) {
  claim @stroke?.can_end() != false
  claim is_made_from(@piece.sheet, (old @piece).sheet)
  claim (old @stroke)?.tool == :torch or is_cold_worked_from(@piece.sheet, (old @piece).sheet)

  if edit @stroke is some(stroke) {
    changes_before = @piece.changes

    // It takes short steps, as frames would, since the wheel slows as it sinks.
    while not stroke.can_end() { stroke.run_on(edit @piece, 0.02) }
    @note_stroke(changes_before, stroke.place)
  }
}

// This goes by the latest number, and not the stroke's own. One that Undo has brought back can
// still cut a little as it ends, and that's part of whatever step has begun since.
fn Workshop.note_stroke(edit self, changes_before: Int, place: Vec2) {
  @note_work(@asked, changes_before, Source { place })
}

// The next hand makes a stroke of its own, even if the last was still pressing.
pub fn Workshop.change_hands(edit self) {
  @lift_tool()
  @press = none
}

pub fn Workshop.lift_tool(edit self) {
  if @stroke.take() is none { return }
  @piece.measure()
  @version += 1
}

// A tap takes the section along the whole length of the sheet.
fn line_of(stroke: Stroke, piece: Piece) -> Line {
  (from, to) = (piece.layout.relative(stroke.start), piece.layout.relative(stroke.place))
  if (stroke.place - stroke.start).length() < 3 {
    Line.lengthwise(from, piece.sheet.lie)
  } else {
    Line { from, to }
  }
}
