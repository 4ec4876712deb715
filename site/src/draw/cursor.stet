// The tool that's in the hand, and an outline of what it will touch.
import gpu
import graphics { RenderPass }
import shading {
  Quad, Rgb, Rgba, Vec2, abs, black, exp, mix, noise, rgb, saturate, sin, smoothstep, transparent,
  vec2,
}
import ../shop/piece { Piece }
import ../shop/tools { Tool, reach_of, star_outline }
import ../shop/workshop { Hand }
import ./lens { Lens, lifted }
import ./machines { flame }

// A tool leans up and to the right, as it would in a right hand.
const lean = vec2(0.6, -0.8)

// How far each part of a tool is from its tip, in millimeters.
const stone: F32 = 5
const nozzle: F32 = 9
const ferrule: F32 = 13.5
const grip: F32 = 16
const tool_length: F32 = 34

// The section touches nothing, but someone at the keyboard has to see where it will start.
const section_ring: F32 = 1.5

const steel = rgb(0.45, 0.5, 0.58)
const wood = rgb(0.36, 0.15, 0.05)
const rubber = rgb(0.03, 0.04, 0.05)
const grit = rgb(0.25, 0.1, 0.08)
const brass = rgb(0.6, 0.42, 0.12)

pub fn draw(edit pass: RenderPass, hand: Hand, piece: Piece, lens: Lens, time: F32) {
  tip = lifted(hand.place, piece.thickness)
  reach = if hand.tool is :section { section_ring } else { reach_of(hand.tool, hand.radius) }
  pass.draw_quads(
    gpu.Buffer.of([hand]),
    :premultiplied,
    _ => Quad.stroke(tip, tip + lean * tool_length, reach + 8),
    (pixel, held) => {
      offset = pixel.position_2d() - tip
      ring = outline(held, offset, reach, lens)
      if held.tool is :punch | :star | :section {
        ring
      } else {
        over(tool(held, offset, lens, time), ring)
      }
    },
  )
}

// Colors in this file are premultiplied.
fn over(top: Rgba, bottom: Rgba) -> Rgba { top + bottom * (1 - top.a) }

// It's a pale line in a dark one, so that it shows on any metal.
fn outline(hand: Hand, offset: Vec2, reach: F32, lens: Lens) -> Rgba {
  radius = if hand.tool is :star { reach * star_outline(offset) } else { reach }
  away = abs(offset.length() - radius) / max(lens.pixel, 0.12)
  line = rgb(1, 1, 1).mix(black, smoothstep(0.3, 1.2, away)).opaque() * smoothstep(2.2, 1.2, away)
  line * if hand.is_pressed { 0.15 } else { 0.55 }
}

// A tool is a turned rod, which hovers a little until it's pressed.
fn tool(hand: Hand, offset: Vec2, lens: Lens, time: F32) -> Rgba {
  along = offset.dot(lean) - if hand.is_pressed { 0 } else { 1.5 }
  across = offset.dot(vec2(-lean.y, lean.x))
  radius = radius_of(hand.tool, along)
  side = across / max(radius, 0.01)
  light = 0.2 + 0.6 * saturate(0.6 - 0.6 * side) + exp(-14 * (side + 0.4) * (side + 0.4))
  color = paint(hand.tool, along, side, turn: if hand.is_pressed { time * 45 } else { 0 }) * light
  rod = color.opaque() * saturate((radius - abs(across)) / lens.pixel)

  shadow = 0.35 * smoothstep(radius + 1, 0, abs(across - 0.14 * along)) * saturate(radius)
  is_lit = hand.tool is :torch and hand.is_pressed
  fire = if is_lit { torch_flame(nozzle - along, across, time) } else { transparent }
  over(rod, over(fire, black.with_alpha(shadow)))
}

fn torch_flame(ahead: F32, across: F32, time: F32) -> Rgba {
  length = mix(12, 16, noise(vec2(time * 20, across)))
  flame(ahead / length, abs(across) / 2.5) * saturate(ahead)
}

fn radius_of(kind: Tool, along: F32) -> F32 {
  handle = smoothstep(ferrule, grip, along) * mix(1.9, 2.5, smoothstep(grip, tool_length, along))
  blade = match kind {
    :drill => min(along * 0.9, 1.1)
    :gouge => min(along * 0.55, 0.9)
    :wheel => if along < stone { 2.6 * saturate(along * (stone - along) / 4).sqrt() } else { 0.5 }
    else => if along < nozzle { 0 } else { 0.9 }
  }

  max(blade, handle) * saturate((tool_length - along) / 2).sqrt()
}

// `side` runs from -1.0 to 1.0 across the rod, and `turn` is how far it has spun.
fn paint(kind: Tool, along: F32, side: F32, turn: F32) -> Rgb {
  match kind {
    :gouge if along > grip => wood * mix(0.7, 1.2, noise(vec2(along * 0.2, side * 5)))
    _ if along > grip => rubber
    _ if along > ferrule => brass
    :torch => brass
    :drill => steel * mix(0.25, 1, smoothstep(-0.5, 0.3, sin(along * 2 + side * 1.6 + turn)))
    :wheel if along < stone => grit * mix(0.6, 1.3, noise(vec2(along * 4, side * 9 + turn)))
    else => steel
  }
}
