// Carries the pointer from its events, which come at any time, to the frames that act on it.
import shading { Vec2 }

// `uv` runs from (0, 0) to (1, 1) across the canvas.
pub data Pointer { id: Int, uv: Vec2, is_pressed: Bool }

// `now` is none while the pointer is off the canvas.
pub type Trail { pub readonly now: Pointer? = none, press: Pointer? = none }

pub fn Trail.new() -> Trail { Trail {} }

pub fn Trail.is_held(self) -> Bool { @now?.is_pressed == true }

pub fn Trail.add(edit self, next: Pointer?) {
  if next?.is_pressed == true and not @is_held() { @press = next }
  @now = next
}

// A press is reported once where it fell, even if it was over before the frame.
pub fn Trail.next_frame(edit self) -> Pointer? {
  if @press is none { @now } else { @press.take() }
}
