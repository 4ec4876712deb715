// A click that closes the dialog or a notice uncovers whatever was behind it. For a moment, a small
// unseen shield lies there, and takes the second click of a double one.

// This is longer than the usual limit for a double click, which is half a second.
const shield_time = 700ms

data Spot { x: F64, y: F64, is_finger: Bool }

var spot: Spot? = none

// It goes up as a press ends, before the click. It's under the dialog and the notices, so it's only
// in the way once they've gone.
pub action raise(event: PointerEvent) {
  restart if running

  @spot = Spot { x: event.client_x, y: event.client_y, is_finger: event.touch }
  await sleep(shield_time)
  @spot = none
}

pub view Shield() {
  if @spot is some(spot) {
    <div
      class="shield"
      class.wide={spot.is_finger}
      style.left="{spot.x}px"
      style.top="{spot.y}px"
      on.mousedown={event.prevent_default()}
    ></div>
  }
}
