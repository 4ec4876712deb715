// A visit to the workshop: what a person asks for, and the steps that they can take back and bring
// back.
import extra/undo { History }
import ../rules/metals { Stack }
import ../rules/mill { Stop }
import ../rules/sheet { Sheet, has_pattern_of, is_made_from, is_unheated_from }
import ./design { Design, Pattern }
import ./jeweler { Jeweler }
import ./jobs { Chore }
import ./piece { Piece }
import ./queue { Request }
import ./recipes { Recipe }
import ./workshop { Hand, Snapshot, Workshop, has_flame }

// Each step is a copy of the whole piece, which is several megabytes.
const most_steps = 12

// Where the stop's slider starts.
pub const first_stop: Stop = 1400

pub type Order =
  | begin(Chore)
  | set_stop(Stop)
  | set_choosing(Bool)
  | bond(Stack)
  | change_metals(Pattern)
  | undo
  | redo
  | watch
  | take_over

// What Undo or Redo brings back. It `is_mid_step` if Undo took it while the person's work was
// going.
data Stage { bench: Snapshot, jeweler: Jeweler? = none, is_mid_step: Bool = false }

// The person's tools and jobs that are still going. `start` is how things stood before them, and
// they have the numbers after `asked`, since any earlier job is left over from another step. One
// that Redo has `resumed` is already in the history.
type OpenStep = begun(start: Snapshot, asked: Int) | resumed

// Either the `jeweler` is at work or the person is, and `hand` is theirs. The `stop` is for the
// rolls that the person orders from now on. `is_choosing` is true while the dialog of metals is
// open.
pub type Session {
  pub readonly shop: Workshop,
  pub readonly jeweler: Jeweler? = none,
  pub readonly hand: Hand? = none,
  pub readonly stop: Stop = first_stop,
  is_choosing: Bool = false,
  history: History<Stage> = History.new(most_steps),
  open_step: OpenStep? = none,
  has_worked: Bool = false,
  seed: Int = 0,
  pieces_made: Int = 0,
}
  claim @history.max_steps == most_steps
  claim every pub method except [obey] { @stop == old @stop }
  claim if @open_step is some(:resumed) { @history.can_undo() }

pub fn Session.new(stack: Stack) -> Session { Session { shop: Workshop(stack) } }

// The jeweler has just finished a piece, so that there's something to see at once.
pub fn Session.opening(seed: Int) -> Session {
  var session = Session { shop: Workshop([:copper, :silver], seed), seed }
  session.start_next_recipe()
  while session.jeweler?.is_admiring() == false { session.step(none, 0.1) }
  session
}

pub fn Session.can_undo(self) -> Bool { @is_mid_step() or @history.can_undo() }

// Redo would throw away a step that's under way, so it has to wait and see if that comes to
// nothing.
pub fn Session.can_redo(self) -> Bool { @history.can_redo() and not @is_mid_step() }

// Whether the person has made anything. Undo may not go back to before it.
pub fn Session.has_own_work(self) -> Bool { @has_worked or @is_mid_step() }

// Finishes a person's tap first. Returns false if the order is a job, and is refused.
pub fn Session.obey(edit self, order: Order) -> ignorable Bool {
  // A job goes to the back of the queue, unless the caller is told that it didn't.
  claim if order is :begin(chore) {
    @shop.queue.requests
      == (old @shop).queue.requests
        + if result { [Request { chore, number: @shop.asked, stop: @stop }] } else { [] }
  }

  // Neither Undo nor a new stack changes the stop, and setting it changes no job.
  claim @stop == if order is :set_stop(stop) { stop } else { old @stop }
  claim if order is :set_stop(_) { identical(@shop, old @shop) }

  // Opening or closing the dialog does nothing else, and nothing else counts as either.
  claim @is_choosing == if order is :set_choosing(is_open) { is_open } else { old @is_choosing }
  claim if order is :set_choosing(_) { identical((@shop, @jeweler), (old @shop, old @jeweler)) }

  claim if order is :bond(stack) { identical(@shop.piece.sheet, Sheet(stack)) }

  // Nothing that works, swaps or takes back the piece comes before a person's mark is whole.
  claim before Session.carry_out(obeying, given) {
    given is :set_stop(_) | :set_choosing(_) | :take_over
      or obeying.jeweler is not none
      or obeying.shop.stroke?.can_end() != false
  }

  // The jeweler's marks are left to take their time.
  if order is not :set_stop(_) | :set_choosing(_) | :take_over and @jeweler is none {
    @shop.finish_tap()
  }

  @carry_out(order)
}

// Any tap has been finished by now, so these claims are about all else that an order does.
fn Session.carry_out(edit self, order: Order) -> ignorable Bool {
  claim if order is :begin(_) | :take_over { identical(@shop.piece.sheet, (old @shop).piece.sheet) }

  // Other metals repeat from the top down, move nothing, and stop nobody's work but the jeweler's.
  claim if order is :change_metals(pattern) {
    repeats(pattern, @shop.piece.sheet.stack)
      and is_same_work(@shop, old @shop)
      and @jeweler is none
  }

  // Lifting the jeweler's tool measures the piece again, as Take over does.
  claim if order is :change_metals(_) and (old @jeweler is none or (old @shop).stroke is none) {
    @shop.piece.has_pattern_of((old @shop).piece)
  }

  // The metals that it already has make no step.
  claim if order is :change_metals(pattern) and repeats(pattern, (old @shop).piece.sheet.stack) {
    identical(@history, old @history) and identical(@open_step, old @open_step)
  }

  match order {
    :begin(chore) => {
      @dismiss_jeweler()
      @begin_step()
      return @shop.begin(chore, @stop)
    }
    :set_stop(stop) => @stop = stop
    :set_choosing(is_open) => @is_choosing = is_open
    :bond(stack) => {
      @put_away()
      @shop.put_on_bench(Piece(stack))
    }
    :change_metals(pattern) => @change_metals(pattern)
    :undo => if @can_undo() {
      var stage = @leave_stage()
      @history.undo(edit stage)
      @enter(stage)
    }
    :redo => if @can_redo() {
      var stage = @leave_stage()
      @history.redo(edit stage)
      if stage.is_mid_step { @open_step = :resumed }
      @enter(stage)
    }
    :watch => {
      @put_away()
      @start_next_recipe()
    }
    :take_over => @dismiss_jeweler()
  }

  true
}

spec fn repeats(pattern: Pattern, stack: Stack) -> Bool {
  every depth in 0..stack.size {
    stack[stack.size - 1 - depth] == pattern[depth % pattern.size]
  }
}

// Whatever its metals, it's the same sheet, finish, curls, section and jobs.
spec fn is_same_work(after: Workshop, before: Workshop) -> Bool {
  has_pattern_of(after.piece.sheet, before.piece.sheet)
    and identical(after.piece.finishes, before.piece.finishes)
    and identical((after.litter, after.line), (before.litter, before.line))
    and identical((after.job, after.queue), (before.job, before.queue))
}

// Nothing calls this. It states that one Undo takes back a change of metals, and nothing else.
// `before` is the session once the change has finished any tap.
pub fn undo_reverses_change_of_metals(before: Session, pattern: Pattern) -> ProofOnly<Bool> {
  claim result

  var after = copy before
  after.carry_out(:change_metals(pattern))
  if after.shop.piece.sheet.stack != before.shop.piece.sheet.stack { after.obey(:undo) }
  proof_only(
    after.shop.snapshot().is_of(before.shop)
      and (before.jeweler is not none or identical(after.shop.piece, before.shop.piece))
  )
}

// Nothing calls this. It states that Undo and then Redo leave the piece, its shavings, its jobs and
// the jeweler just as they were. `before` is the session once Undo has finished any tap.
pub fn redo_reverses_undo(before: Session) -> ProofOnly<Bool> {
  require before.can_undo()
  claim result

  var after = copy before
  after.carry_out(:undo)
  after.obey(:redo)
  proof_only(after.shop.snapshot().is_of(before.shop) and identical(after.jeweler, before.jeweler))
}

pub fn Session.step(edit self, persons_hand: Hand?, seconds: F32) {
  // Once a person has taken over, their sheet stays on the bench, and stays hard until they heat
  // it.
  claim if old @jeweler is none {
    @jeweler is none and is_made_from(@shop.piece.sheet, (old @shop).piece.sheet)
  }

  claim if old @jeweler is none and not has_flame(old @shop, persons_hand) {
    is_unheated_from(@shop.piece.sheet, (old @shop).piece.sheet)
  }

  // While the dialog is open, the piece stays on the bench, and the jeweler orders no job.
  claim @is_choosing == old @is_choosing
  claim if @is_choosing {
    Workshop.restore never called and Workshop.begin never called
  }

  if persons_hand is some(hand) and hand.is_pressed {
    @dismiss_jeweler()
    if @shop.press is none and hand.tool != :section { @begin_step() }
  }

  if @jeweler?.is_done() == true and not @is_choosing { @start_next_recipe() }
  @hand = if edit @jeweler is some(jeweler) {
    if @is_choosing and not jeweler.is_marking() { none } else { jeweler.step(edit @shop, seconds) }
  } else {
    persons_hand
  }

  @shop.step(@hand, seconds)
  if not @shop.is_changing_piece() { @end_step() }
}

fn Session.start_next_recipe(edit self) {
  recipe = Recipe.all[@pieces_made % Recipe.all.size]
  @jeweler = Jeweler.start(recipe, @seed + @pieces_made, edit @shop)
  @pieces_made += 1
}

// The jeweler's tool is lifted, or the person's hand would drag it across the sheet.
fn Session.dismiss_jeweler(edit self) {
  if @jeweler.take() is not none { @shop.change_hands() }
}

// Tools and jobs that overlap are one step.
fn Session.begin_step(edit self) {
  if @open_step is none { @open_step = :begun(@shop.snapshot(), @shop.asked) }
}

// A press that has changed nothing so far doesn't count.
fn Session.is_mid_step(self) -> Bool {
  match @open_step {
    some(:begun(_, asked)) => @shop.has_work_after(asked)
    some(:resumed) => true
    none => false
  }
}

// Work that has come to nothing, such as a press that missed, mustn't push out an older step or end
// what could be redone.
fn Session.end_step(edit self) {
  some(:begun(start, asked)) = @open_step.take() else return
  if not @shop.has_work_after(asked) { return }
  if @shop.is_changing_piece() or not @shop.piece.is_like(start.piece) { @record(start) }
}

fn Session.record(edit self, take start: Snapshot) {
  @history.record(Stage { bench: start })
  @has_worked = true
}

// It's a step of its own, so Undo goes back to this moment even if jobs are under way.
fn Session.change_metals(edit self, pattern: Pattern) {
  @dismiss_jeweler()
  stack = Design { pattern, layers: @shop.piece.sheet.stack.size }.stack()
  if stack == @shop.piece.sheet.stack { return }
  @end_step()
  @record(@shop.snapshot())
  @shop.change_metals(stack)
}

// Swapping the piece for another is always a step of its own.
fn Session.put_away(edit self) {
  @dismiss_jeweler()
  @shop.lift_tool()
  @end_step()
  @history.record(Stage { bench: @shop.snapshot() })
}

// Stops all that's going on, and returns it as it was.
fn Session.leave_stage(edit self) -> Stage {
  claim if old @can_undo() { @history.can_undo() }
  claim if not old @is_mid_step() { identical(@history, old @history) }
  claim @open_step is none and identical(result.jeweler, old @jeweler)
  claim result.bench.is_of(old @shop)

  is_mid_step = @is_mid_step()
  if @open_step.take() is some(:begun(start, _)) {
    if is_mid_step { @record(start) } else { @shop.lift_tool() }
  }

  stage = Stage { bench: @shop.snapshot(), jeweler: @jeweler, is_mid_step }
  @dismiss_jeweler()
  stage
}

fn Session.enter(edit self, take stage: Stage) {
  Stage { bench, jeweler, .. } = take stage
  @shop.restore(bench, is_held: jeweler is not none)
  @jeweler = jeweler
}
