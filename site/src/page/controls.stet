// What the person is doing, for the frame loop to act on.
import shading { Vec2, saturate, vec2 }
import ../rules/mill { Stop }
import ../shop/session { Order, first_stop }
import ../shop/tools { Tool }
import ./trail { Event, Pointer, Trail }

// The keyboard is one more pointer, with an id that the browser gives to none.
const keyboard_id = -2

// How far an arrow key moves the tool, as a share of the canvas's height.
const key_step: F32 = 1.0 / 64.0

pub var tool = Tool.drill
pub var radius = 6
pub var stop: Stop = first_stop

var trail = Trail()

pub fn pick(chosen: Tool) {
  @tool = chosen
  order(:take_over)
}

pub fn resize(millimeters: Int) { @radius = millimeters }

// It's passed on in turn with the jobs, so that each roll gets the stop that was set before it.
pub fn set_stop(millimeters: F64) {
  @stop = (millimeters * 10).round().to_int_clamped() * 100
  order(:set_stop(@stop))
}

pub fn order(wanted: Order) { @trail.order(wanted) }

pub fn take_events() -> List<Event> { @trail.take_unseen() }

// The tool that's shown in the hand changes as soon as another is picked.
pub fn pointer_now() -> Pointer? {
  @trail.now.map(now => holding(now.id, now.uv, now.is_pressed))
}

// Only the main button works a tool, and only the first finger that's down.
pub fn pointer_down(event: PointerEvent) {
  if event.button == 0 and not @trail.is_held() { @trail.add(pointer_of(event, is_pressed: true)) }
}

pub fn pointer_move(event: PointerEvent) {
  if is_followed(event.id) { @trail.add(pointer_of(event, @trail.is_held())) }
}

pub fn pointer_up(event: PointerEvent) {
  if is_followed(event.id) { @trail.add(pointer_of(event, is_pressed: false)) }
}

pub fn pointer_leave(event: PointerEvent) {
  if is_followed(event.id) { @trail.add(none) }
}

// The arrows move the tool, and Space presses it for as long as it's held.
pub fn key_down(event: KeyEvent, canvas_size: Vec2) {
  if event.ctrl or event.alt or event.meta or not is_followed(keyboard_id) { return }
  toward = match event.key {
    "ArrowLeft" => vec2(-1, 0)
    "ArrowRight" => vec2(1, 0)
    "ArrowUp" => vec2(0, -1)
    "ArrowDown" => vec2(0, 1)
    " " => vec2(0, 0)
    else => return
  }

  event.prevent_default()
  order(:take_over)
  step = vec2(canvas_size.y / max(canvas_size.x, 1), 1) * key_step
  uv = ((@trail.now?.uv else vec2(0.5, 0.5)) + toward * step).map(saturate)
  @trail.add(holding(keyboard_id, uv, is_pressed: event.key == " " or @trail.is_held()))
}

pub fn key_up(event: KeyEvent) {
  if event.key == " " and @trail.now is some(now) and now.id == keyboard_id {
    @trail.add(Pointer { ..now, is_pressed: false })
  }
}

// A key that's let go after this is never reported.
pub fn lose_focus() {
  if @trail.now?.id == keyboard_id { @trail.add(none) }
}

fn pointer_of(event: PointerEvent, is_pressed: Bool) -> Pointer {
  uv = vec2(F32(event.x / max(event.width, 1.0)), F32(event.y / max(event.height, 1.0)))
  holding(event.id, uv, is_pressed)
}

fn holding(id: Int, uv: Vec2, is_pressed: Bool) -> Pointer {
  Pointer { id, uv, is_pressed, tool: @tool, radius: @radius }
}

fn is_followed(id: Int) -> Bool { not @trail.is_held() or @trail.now?.id == id }
