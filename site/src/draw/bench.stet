// The bench is a dark mat that's ruled in centimeters, so the sheet can be seen to grow.
import graphics { RenderPass }
import shading { Rgb, Vec2, abs, fract, mix, noise, rgb, smoothstep, vec2 }
import ../rules/sheet { column_count, row_count }
import ../shop/layout { half_width, row_spacing }
import ./lens { Lens }
import ./surface { Surface }

pub const mat = rgb(0.012, 0.024, 0.028)
const ruling = rgb(0.012, 0.022, 0.024)

pub fn draw(edit pass: RenderPass, surface: Surface, lens: Lens) {
  pass.fill(pixel => {
    place = pixel.position_2d()
    lines = 0.7 * ruled(place, 10, lens.pixel) + ruled(place, 50, lens.pixel)
    lamp = mix(0.45, 1.6, smoothstep(0.8, 0, (pixel.uv - vec2(0.42, 0.4)).length()))
    color = (mat * mix(0.93, 1.07, noise(place * 2.5)) + ruling * lines) * lamp
    color * mix(0.2, 1, smoothstep(-1.5, 4, distance_to_sheet(surface, place - vec2(1, 0.8))))
  })
}

fn ruled(place: Vec2, spacing: F32, pixel: F32) -> F32 {
  apart = (place / spacing + 0.5).map(x => abs(fract(x) - 0.5)) * spacing
  smoothstep(pixel * 1.2, 0, min(apart.x, apart.y))
}

fn distance_to_sheet(surface: Surface, place: Vec2) -> F32 {
  row = ((place.y + half_width) / row_spacing).to_int_clamped(0, row_count - 1)
  past_ends = max(surface.at(0, row).x - place.x, place.x - surface.at(column_count - 1, row).x)
  outside = vec2(past_ends, abs(place.y) - half_width) + 2
  outside.max(Vec2.zero()).length() - 2
}
