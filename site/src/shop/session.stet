// A visit to the workshop: what a person asks for, and the steps that they can take back.
import extra/undo { History }
import ../rules/metals { Stack }
import ./jobs { Chore }
import ./piece { Piece }
import ./workshop { Hand, Workshop }

// Each step is a copy of the whole piece, which is several megabytes.
const most_steps = 12

pub type Order = begin(Chore) | bond(Stack) | undo

pub type Session { pub readonly shop: Workshop, history: History<Piece> = History.new(most_steps) }

pub fn Session.new(stack: Stack) -> Session { Session { shop: Workshop(stack) } }

pub fn Session.can_undo(self) -> Bool { @history.can_undo() }

pub fn Session.obey(edit self, order: Order) {
  match order {
    :begin(chore) => {
      @remember()
      @shop.begin(chore)
    }
    :bond(stack) => {
      @remember()
      @shop.put_on_bench(Piece(stack))
    }
    :undo => {
      var piece = copy @shop.piece
      if @history.undo(edit piece) { @shop.put_on_bench(piece) }
    }
  }
}

pub fn Session.step(edit self, hand: Hand?, seconds: F32) {
  if hand is some(it) and it.is_pressed and it.tool != :section { @remember() }
  @shop.step(hand, seconds)
}

// Whatever overlaps is one step, so that Undo never brings back a sheet that's half rolled.
fn Session.remember(edit self) {
  if @shop.is_idle() { @history.record(@shop.piece) }
}
