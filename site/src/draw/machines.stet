// The machine that's sweeping along the sheet: a drum of some kind, or a row of flames.
import gpu
import graphics { RenderPass }
import shading {
  Quad, Rgb, Rgba, Vec2, Vec3, abs, black, exp, fract, gray, mix, noise, rgb, saturate, smoothstep,
  sqrt, transparent, vec2, vec3,
}
import ../shop/jobs { Chore, Job }
import ../shop/layout { Bounds }
import ../shop/piece { Piece }
import ./lens { Lens, lifted, tilt }
import ./light { exposed, reflection, room }

const drum_radius: F32 = 5.5

const grit = rgb(0.17, 0.07, 0.06)
const felt = rgb(0.95, 0.85, 0.62)
const steel = rgb(0.42, 0.5, 0.62)

pub fn draw(edit pass: RenderPass, job: Job, piece: Piece, lens: Lens, time: F32) {
  // The hammer is behind the sheet, and a turn needs no machine.
  if job.chore is :hammer | :turn { return }

  Bounds { back, front, .. } = piece.layout.bounds()
  half_length = (front - back) / 2 + 3
  center = lifted(
    vec2(job.x, (back + front) / 2),
    piece.thickness + if job.chore is :heat { 0 } else { drum_radius },
  )
  presence = smoothstep(0, 0.06, job.progress) * smoothstep(1, 0.94, job.progress)
  pass.draw_quads(
    gpu.Buffer.of([job.chore]),
    :premultiplied,
    _ => Quad.rectangle(center, vec2(36, 2 * half_length + 20), 0),
    (pixel, chore) => {
      offset = pixel.position_2d() - center
      color = if chore is :heat {
        burner(offset, half_length, lens, time)
      } else {
        drum(chore, offset, half_length, lens, time)
      }

      color * presence
    },
  )
}

// The colors from here on are premultiplied.
fn drum(chore: Chore, offset: Vec2, half_length: F32, lens: Lens, time: F32) -> Rgba {
  across = offset.x / drum_radius
  normal = vec3(across, 0, sqrt(max(1 - across * across, 0)))

  // The drum's ends are circles, which the tilt flattens. Only the near one can be seen.
  bulge = normal.z * drum_radius * tilt
  along = offset.y + bulge
  from_axle = vec2(offset.x, (offset.y - half_length) / tilt).length()
  end = gray(mix(0.03, 0.12, smoothstep(1.7, 2, from_axle)))
  side = exposed(coat(chore, normal, along, time))
  color = side.mix(end, smoothstep(-lens.pixel, lens.pixel, along - half_length))

  inside = min(drum_radius - abs(offset.x), half_length + bulge - abs(offset.y))
  drum_shadow(offset - vec2(2.5, 3), half_length)
    .mix(color.opaque(), saturate(inside / lens.pixel + 0.5))
}

fn drum_shadow(offset: Vec2, half_length: F32) -> Rgba {
  fade_at_ends = smoothstep(half_length + 4, half_length - 2, abs(offset.y))
  black.with_alpha(0.6 * smoothstep(9, 3, abs(offset.x)) * fade_at_ends)
}

// The belt is grit and the buff is felt, which spin too fast to follow. The roller is steel.
fn coat(chore: Chore, normal: Vec3, along: F32, time: F32) -> Rgb {
  around = normal.x.atan2(normal.z) * drum_radius
  matte = 0.15 + 0.7 * saturate(normal.z - 0.5 * normal.x)
  mirror = room(reflection(normal, vec2(0, along / 200), time), 1) * mix(0.2, 1, normal.z)
  match chore {
    :grind => grit * matte * (0.5 + noise(vec2(around * 1.2 + fract(time) * 90, along * 5)))
    :polish =>
      felt * matte * mix(0.6, 1.1, noise(vec2(around * 0.2 + fract(time) * 20, along * 2.5)))
    else => steel * mirror * mix(0.92, 1.08, noise(vec2(around * 0.3 - time * 9, along * 3)))
  }
}

// A pipe with a jet every few millimeters, whose flames trail back over the sheet.
fn burner(offset: Vec2, half_length: F32, lens: Lens, time: F32) -> Rgba {
  if abs(offset.y) > half_length { return transparent }
  back = 9 - offset.x
  flicker = noise(vec2(offset.y * 0.4, back * 0.12 - time * 14))
  jet = abs(fract(offset.y / 3.08) - 0.5) * 2
  fire = flame(back / mix(11, 19, flicker), jet) * smoothstep(0, 0.5, back)

  across = back / 1.1
  pipe = rgb(0.5, 0.34, 0.1) * mix(0.15, 1, exp(-3 * (across - 0.3) * (across - 0.3)))
  fire.mix(pipe.opaque(), saturate((1.1 - abs(back)) / lens.pixel + 0.5))
}

// A gas flame, which is 1.0 long and reaches 1.0 to each side.
pub fn flame(along: F32, across: F32) -> Rgba {
  width = 2.2 * sqrt(max(along, 0)) * (1 - along) + 0.1
  outer = smoothstep(width, width * 0.3, across) * smoothstep(1, 0.4, along)
  inner = smoothstep(0.45, 0.2, along + across * 0.45)
  (rgb(0.05, 0.2, 1) * outer * 0.8 + rgb(0.35, 0.75, 0.6) * inner * outer).with_alpha(0.75 * outer)
}
