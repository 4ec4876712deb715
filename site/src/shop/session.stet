// A visit to the workshop: what a person asks for, and the steps that they can take back.
import extra/undo { History }
import ../rules/metals { Stack }
import ../rules/sheet { Sheet, is_cold_worked_from }
import ./jeweler { Jeweler }
import ./jobs { Chore }
import ./piece { Piece }
import ./recipes { Recipe }
import ./workshop { Hand, Workshop, has_flame }

// Each step is a copy of the whole piece, which is several megabytes.
const most_steps = 12

pub type Order = begin(Chore) | bond(Stack) | undo | watch | take_over

// Either the `jeweler` is at work or the person is, and `hand` is theirs.
pub type Session {
  pub readonly shop: Workshop,
  pub readonly jeweler: Jeweler? = none,
  pub readonly hand: Hand? = none,
  history: History<Piece> = History.new(most_steps),
  seed: Int = 0,
  pieces_made: Int = 0,
}

pub fn Session.new(stack: Stack) -> Session { Session { shop: Workshop(stack) } }

// The jeweler has just finished a piece, so that there's something to see at once.
pub fn Session.opening(seed: Int) -> Session {
  var session = Session { shop: Workshop([:copper, :silver], seed), seed }
  session.start_next_recipe()
  while session.jeweler?.is_admiring() == false { session.step(none, 0.1) }
  session
}

pub fn Session.can_undo(self) -> Bool { @history.can_undo() }

pub fn Session.obey(edit self, order: Order) {
  claim if order is :bond(stack) { identical(@shop.piece.sheet, Sheet(stack)) }
  claim if order is :begin(_) | :take_over { identical(@shop.piece.sheet, (old @shop).piece.sheet) }

  @dismiss_jeweler()
  match order {
    :begin(chore) => {
      @remember()
      @shop.begin(chore)
    }
    :bond(stack) => {
      @remember()
      @shop.put_on_bench(Piece(stack))
    }
    :undo => {
      var piece = copy @shop.piece
      if @history.undo(edit piece) { @shop.put_on_bench(piece) }
    }
    :watch => {
      @remember()
      @start_next_recipe()
    }
    :take_over => {}
  }
}

pub fn Session.step(edit self, persons_hand: Hand?, seconds: F32) {
  // Once a person has taken over, their sheet stays on the bench, and stays hard until they heat
  // it.
  claim if old @jeweler is none { @jeweler is none }
  claim if old @jeweler is none and not has_flame(old @shop, persons_hand) {
    is_cold_worked_from(@shop.piece.sheet, (old @shop).piece.sheet)
  }

  if persons_hand is some(hand) and hand.is_pressed {
    @dismiss_jeweler()
    if @shop.as_used(hand).tool != :section { @remember() }
  }

  if @jeweler?.is_done() == true { @start_next_recipe() }
  @hand = if edit @jeweler is some(jeweler) {
    jeweler.step(edit @shop, seconds)
  } else {
    persons_hand
  }

  @shop.step(@hand, seconds)
}

fn Session.start_next_recipe(edit self) {
  recipe = Recipe.all[@pieces_made % Recipe.all.size]
  @jeweler = Jeweler.start(recipe, @seed + @pieces_made, edit @shop)
  @pieces_made += 1
}

// The jeweler's tool is lifted, or the person's hand would drag it across the sheet.
fn Session.dismiss_jeweler(edit self) {
  if @jeweler.take() is not none { @shop.lift_tool() }
}

// Whatever overlaps is one step, so that Undo never brings back a sheet that's half rolled.
fn Session.remember(edit self) {
  if not @shop.is_changing_piece() { @history.record(@shop.piece) }
}
