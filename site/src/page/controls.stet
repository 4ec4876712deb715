// What the person is doing, for the frame loop to act on.
import shading { Vec2, vec2 }
import ../shop/session { Order }
import ../shop/tools { Tool }

// `uv` runs from (0, 0) to (1, 1) across the canvas.
pub data Pointer { uv: Vec2, is_pressed: Bool }

pub var tool = Tool.drill
pub var radius = 6

var pointer: Pointer? = none
var press: Pointer? = none
var orders: List<Order> = []

pub fn pick(chosen: Tool) {
  @tool = chosen
  order(:take_over)
}

pub fn resize(millimeters: Int) { @radius = millimeters }

pub fn order(wanted: Order) { @orders.push(wanted) }

pub fn take_orders() -> List<Order> { replace(edit @orders, []) }

pub fn point(event: PointerEvent, is_pressed: Bool) {
  uv = vec2(F32(event.x / max(event.width, 1.0)), F32(event.y / max(event.height, 1.0)))
  if is_pressed and not is_held() { @press = Pointer { uv, is_pressed } }
  @pointer = Pointer { uv, is_pressed }
}

pub fn is_held() -> Bool { @pointer?.is_pressed == true }

pub fn leave() { @pointer = none }

// A press is reported once where it fell, even if it was over before the frame.
pub fn take_pointer() -> Pointer? {
  if @press is none { @pointer } else { @press.take() }
}
