// What the person is doing, for the frame loop to act on.
import shading { vec2 }
import ../shop/session { Order }
import ../shop/tools { Tool }
import ./trail { Pointer, Trail }

pub var tool = Tool.drill
pub var radius = 6

var pointer = Trail()
var orders: List<Order> = []

pub fn pick(chosen: Tool) {
  @tool = chosen
  order(:take_over)
}

pub fn resize(millimeters: Int) { @radius = millimeters }

pub fn order(wanted: Order) { @orders.push(wanted) }

pub fn take_orders() -> List<Order> { replace(edit @orders, []) }

// Only the main button works a tool, and only the first finger that's down.
pub fn pointer_down(event: PointerEvent) {
  if event.button == 0 and not @pointer.is_held() { @pointer.add(pointer_of(event, is_pressed: true)) }
}

pub fn pointer_move(event: PointerEvent) {
  if is_followed(event) { @pointer.add(pointer_of(event, @pointer.is_held())) }
}

pub fn pointer_up(event: PointerEvent) {
  if is_followed(event) { @pointer.add(pointer_of(event, is_pressed: false)) }
}

pub fn pointer_leave(event: PointerEvent) {
  if is_followed(event) { @pointer.add(none) }
}

fn pointer_of(event: PointerEvent, is_pressed: Bool) -> Pointer {
  uv = vec2(F32(event.x / max(event.width, 1.0)), F32(event.y / max(event.height, 1.0)))
  Pointer { id: event.id, uv, is_pressed }
}

fn is_followed(event: PointerEvent) -> Bool { not @pointer.is_held() or @pointer.now?.id == event.id }

pub fn take_pointer() -> Pointer? { @pointer.next_frame() }
