// Carries the pointer and the orders from their events, which come at any time, to the next frame.
import shading { Vec2 }
import ../shop/session { Order }
import ../shop/tools { Tool }

// `uv` runs from (0, 0) to (1, 1) across the canvas. It has the tool that was picked at the time.
pub data Pointer { id: Int, uv: Vec2, is_pressed: Bool, tool: Tool, radius: Int }

pub type Event = pointer(Pointer?) | order(Order)

// `now` is none while the pointer is off the canvas. `unseen` has the starts and ends of presses,
// and the orders, that no frame has acted on yet. They share one list so as to stay in turn.
pub type Trail { pub readonly now: Pointer? = none, unseen: List<Event> = [] }

pub fn Trail.new() -> Trail { Trail {} }

pub fn Trail.is_held(self) -> Bool { @now?.is_pressed == true }

pub fn Trail.add(edit self, next: Pointer?) {
  if (next?.is_pressed == true) != @is_held() { @push(:pointer(next)) }
  @now = next
}

pub fn Trail.order(edit self, wanted: Order) { @push(:order(wanted)) }

// A drag first gets as far as it has gone.
fn Trail.push(edit self, take event: Event) {
  if @is_held() { @unseen.push(:pointer(@now)) }
  @unseen.push(event)
}

pub fn Trail.take_unseen(edit self) -> List<Event> { replace(edit @unseen, []) }
