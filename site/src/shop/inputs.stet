// All that a person has done since the last frame, which is caught up with in the order that they
// did it. So nothing waits for a later frame, however slow the frames are.
import ./jobs { Chore }
import ./session { Order, Session }
import ./workshop { Hand }

// A browser with a coarse clock may give two frames the same time, but no step takes none.
pub const shortest_step: F32 = 0.001

// `hand` is how the hand was at that moment, with the tool and the size that it had then.
pub type Input = hand(Hand?) | order(Order)

// Returns the jobs that were refused.
pub fn catch_up(edit session: Session, inputs: [Input]) -> List<Chore> {
  var refused = List<Chore>()
  for input in inputs {
    match input {
      :hand(hand) => session.step(hand, shortest_step)
      :order(order) => if not session.obey(order) and order is :begin(chore) { refused.push(chore) }
    }
  }

  refused
}
