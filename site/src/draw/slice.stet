// The layers as they're seen from the side: in the sheet's front edge, and in the cross-section.
import gpu
import graphics { Fragment, RenderPass }
import shading { Rgb, Rgba, Vec2, floor, fract, mix, saturate, smoothstep, transparent, vec2 }
import ../rules/lie { Lie }
import ../shop/section { Section }
import ./bench { mat }
import ./finish { dye, glow }
import ./lens { Lens, lifted }
import ./surface { Surface, layer_color }

// A Section, on the GPU.
pub type Slice {
  heights: gpu.Buffer<F32>,
  cracks: gpu.Buffer<F32>,
  stride: Int,
  count: Int,
  pub readonly tallest: F32,
}

pub fn Slice.of(section: Section) -> Slice {
  Slice {
    heights: gpu.Buffer.of(section.heights),
    cracks: gpu.Buffer.of(section.cracks),
    stride: section.stride,
    count: section.heights.size / section.stride,
    tallest: section.heights.max() else 0,
  }
}

// It's the edge that's at the front when the sheet lies this way.
pub fn Slice.draw_as_edge(self, edit pass: RenderPass, surface: Surface, lie: Lie, lens: Lens) {
  pass.draw(
    :triangle_strip,
    2 * @count,
    1,
    :alpha,
    (vertex, _) => {
      (column, row) = lie.column_and_row(vertex / 2, lie.lane_count() - 1)
      spot = surface.at(column, row)
      point = vec2(F32(vertex / 2), if vertex % 2 == 0 { spot.top + 0.3 } else { -0.3 })
      (lens.camera.project(lifted(surface.place_of(spot), point.y)), (point, spot))
    },
    (pixel, (point, spot), _) => {
      color = @color(pixel, surface, point, spot.polish)
      shade = mix(0.25, 0.6, saturate(point.y / spot.top)) * (1 - 0.6 * spot.heat)
      (color.rgb() * shade + glow(spot.heat) * 0.5).with_alpha(color.a)
    },
  )
}

// Metal that's `full_height` millimeters high fills the picture.
pub fn Slice.draw_as_section(self, edit pass: RenderPass, surface: Surface, full_height: F32) {
  pass.fill(pixel => {
    point = vec2(pixel.uv.x * F32(@count - 1), mix(1.25, -0.15, pixel.uv.y) * full_height)
    color = @color(pixel, surface, point, 0.4)
    sheen = mix(0.95, 0.7, smoothstep(0, 0.7, (pixel.uv.x - 0.35 + 0.05 * pixel.uv.y).abs()))
    ground = if point.y < 0 { mat * 1.6 } else { mat * 0.45 }
    ground.mix((color.rgb() * sheen).mix(dye, @crack_cover(pixel, point)), color.a)
  })
}

// Cracked metal is hatched, so that its layers show between the lines, and is underlined where the
// crack ends. The underline is drawn however shallow or narrow the crack is.
fn Slice.crack_cover(self, pixel: Fragment, point: Vec2) -> F32 {
  // A unit is a hundredth of the picture's height, or a pixel if that's more. It's `high`
  // millimeters, and `wide` samples.
  unit = max(0.01 / pixel.width_of(it => it.uv.y), 1)
  (high, wide) = (unit * pixel.width_of(_ => point.y), unit * pixel.width_of(_ => point.x))

  var depth: F32 = 0
  for side in -1..=1 {
    stretch = (point.x + 0.7 * wide * F32(side)).to_int_clamped(0, @count - 2)
    depth = max(depth, @cracks.items()[stretch])
  }

  if depth == 0 { return 0 }
  end = max(@height(point.x, @stride - 1) - max(depth, 2 * high), @height(point.x, 0))
  above_end = (point.y - end) / high
  is_lined = above_end < 2 or fract((pixel.x + pixel.y) / unit / 10) < 0.2
  saturate(above_end * unit + 0.5) * if is_lined { 1 } else { 0.06 }
}

// `point` is a sample's number, with a fraction, and a height above the bench. The color is clear
// outside the metal.
fn Slice.color(self, pixel: Fragment, surface: Surface, point: Vec2, polish: F32) -> Rgba {
  bottom = @height(point.x, 0)
  var grain: F32 = 0, top = bottom, layers: F32 = 0
  for k in 1..@stride {
    next = @height(point.x, k)
    grain += saturate((point.y - top) / max(next - top, 0.0001))
    if next > top + 0.0001 { layers = F32(k) }
    top = next
  }

  // Keeping clear of the last seam stops a layer that's gone from showing along the surface.
  color =
    layer_color(surface.tints, min(grain, layers - 0.5), min(pixel.width_of(_ => grain), 1), polish)
  inside = min(point.y - bottom, top - point.y) / (1.3 * pixel.width_of(_ => point.y))
  color.with_alpha(if @is_on_sheet(point.x) { saturate(inside + 0.5) } else { 0 })
}

fn Slice.is_on_sheet(self, sample: F32) -> Bool {
  min(@height(floor(sample), 1), @height(floor(sample) + 1, 1)) > 0
}

fn Slice.height(self, sample: F32, k: Int) -> F32 {
  before = floor(sample).to_int_clamped(0, @count - 2)
  at = before * @stride + k
  mix(@heights.items()[at], @heights.items()[at + @stride], sample - F32(before))
}
