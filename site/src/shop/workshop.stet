// All that happens on the bench, from one moment to the next.
import shading { Vec2 }
import ../rules/metals { Stack }
import ./piece { Piece }
import ./tools { Stroke, Tool }

// The tool that someone is holding, and where.
pub data Hand { tool: Tool, radius: F32, place: Vec2, is_pressed: Bool }

// `version` goes up whenever the piece changes, so that a still one needn't be sent to the GPU
// again.
pub type Workshop {
  pub readonly piece: Piece,
  pub readonly stroke: Stroke? = none,
  pub readonly time: F32 = 0,
  pub readonly version: Int = 0,
}

pub fn Workshop.new(stack: Stack) -> Workshop { Workshop { piece: Piece(stack) } }

pub fn Workshop.step(edit self, hand: Hand?, seconds: F32) {
  @time += seconds
  if @piece.is_warm {
    @piece.cool(seconds)
    @version += 1
  }

  @use_hand(hand, seconds)
}

fn Workshop.use_hand(edit self, hand: Hand?, seconds: F32) {
  pressing = if hand?.is_pressed == true { hand } else { none }
  if @stroke is none and pressing is some(it) { @stroke = Stroke(it.tool, it.radius, it.place) }
  if edit @stroke is some(stroke) {
    stroke.step(edit @piece, pressing?.place else stroke.place, seconds)
    @version += 1
    if pressing is none and stroke.can_end() {
      @stroke = none
      @piece.measure()
    }
  }
}
