import shading { vec2 }

fn pointer_at(x: Int, is_pressed: Bool) -> Pointer {
  Pointer { id: 1, uv: vec2(F32(x), 0), is_pressed }
}

// Where the next frame finds the tool pressed, if it does.
fn pressed_at(edit trail: Trail) -> Int? {
  seen = try trail.next_frame()
  if seen.is_pressed { seen.uv.x.to_int_clamped() } else { none }
}

// The first and last places of each press that some frames found.
fn presses_in(frames: [Int?]) -> List<(Int, Int)> {
  var presses = List<(Int, Int)>()
  for k, frame in frames {
    x = frame else continue
    if k == 0 or frames[k - 1] is none { presses.push((x, x)) }
    presses[presses.size - 1].1 = x
  }

  presses
}

fn next_frames(edit trail: Trail, count: Int) -> List<Int?> {
  var frames = List<Int?>()
  for _ in 0..count { frames.push(pressed_at(edit trail)) }
  frames
}

test "two presses are never joined into a drag, even with no frame between them" {
  var trail = Trail()
  trail.add(pointer_at(20, true))
  first = next_frames(edit trail, 1)
  trail.add(pointer_at(20, false))
  trail.add(pointer_at(80, true))
  expect presses_in(first + next_frames(edit trail, 5)) == [(20, 20), (80, 80)]
}

test "a quick drag goes as far as where it was let go" {
  var trail = Trail()
  for x in [20, 50, 80] { trail.add(pointer_at(x, true)) }
  trail.add(pointer_at(80, false))
  expect presses_in(next_frames(edit trail, 5)) == [(20, 80)]
}

type Event = down(u8) | move(u8) | up | leave | frame

test "wherever the frames fall, they find each press from where it began to where it ended" (
  events: List<Event>,
) {
  var trail = Trail(), made = List<(Int, Int)>(), frames = List<Int?>()
  var x = 0, is_down = false
  for event in events {
    match event {
      :down(place) => if not is_down {
        (x, is_down) = (Int(place), true)
        made.push((x, x))
      }
      :move(place) => x = place
      :up | :leave => is_down = false
      :frame => {
        frames.push(pressed_at(edit trail))
        continue
      }
    }

    if is_down { made[made.size - 1].1 = x }
    trail.add(if event is :leave { none } else { pointer_at(x, is_down) })
  }

  // They also catch up, and leave the tool as the hand is now.
  frames.extend(next_frames(edit trail, 2 * events.size + 1))
  expect presses_in(frames) == made
  expect frames[frames.size - 1] == if is_down { x } else { none }
}
