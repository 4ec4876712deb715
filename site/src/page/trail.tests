import shading { vec2 }

fn pointer_at(x: Int, is_pressed: Bool) -> Pointer {
  Pointer { id: 1, uv: vec2(F32(x), 0), is_pressed, tool: :drill, radius: 6 }
}

// All that a frame acts on.
fn next_frame(edit trail: Trail) -> List<Event> { trail.take_unseen() + [Event.pointer(trail.now)] }

// Where the tool is pressed, if it is.
fn pressed_at(pointer: Pointer?) -> Int? {
  seen = try pointer
  if seen.is_pressed { seen.uv.x.to_int_clamped() } else { none }
}

// The first and last places of each press that some frames found.
fn presses_in(events: [Event]) -> List<(Int, Int)> {
  var presses = List<(Int, Int)>(), was_pressed = false
  for event in events {
    :pointer(pointer) = event else continue
    if pressed_at(pointer) is some(x) {
      if not was_pressed { presses.push((x, x)) }
      presses[presses.size - 1].1 = x
    }

    was_pressed = pressed_at(pointer) is not none
  }

  presses
}

test "two presses are never joined into a drag, even with no frame between them" {
  var trail = Trail()
  trail.add(pointer_at(20, true))
  first = next_frame(edit trail)
  trail.add(pointer_at(20, false))
  trail.add(pointer_at(80, true))
  expect presses_in(first + next_frame(edit trail)) == [(20, 20), (80, 80)]
}

test "a quick drag goes as far as where it was let go" {
  var trail = Trail()
  for x in [20, 50, 80] { trail.add(pointer_at(x, true)) }
  trail.add(pointer_at(80, false))
  expect presses_in(next_frame(edit trail)) == [(20, 80)]
}

type Action = down(u8) | move(u8) | up | leave | order | frame

test "wherever the frames fall, they find each press from end to end, and each order in its turn" (
  actions: List<Action>,
) {
  var trail = Trail(), made = List<(Int, Int)>(), seen = List<Event>()
  var made_by_order = List<List<(Int, Int)>>(), x = 0, is_down = false
  for action in actions {
    match action {
      :down(place) => if not is_down {
        (x, is_down) = (Int(place), true)
        made.push((x, x))
      }
      :move(place) => x = place
      :up | :leave => is_down = false
      :order => {
        trail.order(:undo)
        made_by_order.push(made)
        continue
      }
      :frame => {
        seen.extend(next_frame(edit trail))
        continue
      }
    }

    if is_down { made[made.size - 1].1 = x }
    trail.add(if action is :leave { none } else { pointer_at(x, is_down) })
  }

  // One frame catches up, and leaves the tool as the hand is now.
  seen.extend(next_frame(edit trail))
  expect presses_in(seen) == made and trail.take_unseen() == []
  expect pressed_at(trail.now) == if is_down { x } else { none }
  orders = List.filled_by(seen.size, k => k).filter(k => seen[k] is :order(_))
  expect orders.map(k => presses_in(seen[..k])) == made_by_order
}
