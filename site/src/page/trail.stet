// Carries the pointer from its events, which come at any time, to the frames that act on it.
import shading { Vec2 }

// `uv` runs from (0, 0) to (1, 1) across the canvas.
pub data Pointer { id: Int, uv: Vec2, is_pressed: Bool }

// `now` is none while the pointer is off the canvas. `unseen` has the starts and ends of presses
// that no frame has acted on yet.
pub type Trail { pub readonly now: Pointer? = none, unseen: List<Pointer?> = [] }

pub fn Trail.new() -> Trail { Trail {} }

pub fn Trail.is_held(self) -> Bool { @now?.is_pressed == true }

pub fn Trail.add(edit self, next: Pointer?) {
  if (next?.is_pressed == true) != @is_held() {
    if @is_held() { @unseen.push(@now) }
    @unseen.push(next)
  }

  @now = next
}

// A press gets a frame where it fell, one where it was let go and one after, however quick it was.
pub fn Trail.next_frame(edit self) -> Pointer? {
  if @unseen.is_empty() { @now } else { @unseen.remove(0) }
}
