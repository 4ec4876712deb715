// What the person is doing, for the frame loop to act on.
import shading { Vec2, vec2 }
import ../shop/session { Order }
import ../shop/tools { Tool }

// `uv` runs from (0, 0) to (1, 1) across the canvas.
pub data Pointer { id: Int, uv: Vec2, is_pressed: Bool }

pub var tool = Tool.drill
pub var radius = 6

var pointer: Pointer? = none
var press: Pointer? = none
var orders: List<Order> = []

pub fn pick(chosen: Tool) {
  @tool = chosen
  order(:take_over)
}

pub fn resize(millimeters: Int) { @radius = millimeters }

pub fn order(wanted: Order) { @orders.push(wanted) }

pub fn take_orders() -> List<Order> { replace(edit @orders, []) }

// Only the main button works a tool, and only the first finger that's down.
pub fn pointer_down(event: PointerEvent) {
  if event.button != 0 or is_held() { return }
  @pointer = pointer_of(event, is_pressed: true)
  @press = @pointer
}

pub fn pointer_move(event: PointerEvent) {
  if is_followed(event) { @pointer = pointer_of(event, is_held()) }
}

pub fn pointer_up(event: PointerEvent) {
  if is_followed(event) { @pointer = pointer_of(event, is_pressed: false) }
}

pub fn pointer_leave(event: PointerEvent) {
  if is_followed(event) { @pointer = none }
}

fn pointer_of(event: PointerEvent, is_pressed: Bool) -> Pointer {
  uv = vec2(F32(event.x / max(event.width, 1.0)), F32(event.y / max(event.height, 1.0)))
  Pointer { id: event.id, uv, is_pressed }
}

fn is_held() -> Bool { @pointer?.is_pressed == true }

fn is_followed(event: PointerEvent) -> Bool { not is_held() or @pointer?.id == event.id }

// A press is reported once where it fell, even if it was over before the frame.
pub fn take_pointer() -> Pointer? {
  if @press is none { @pointer } else { @press.take() }
}
