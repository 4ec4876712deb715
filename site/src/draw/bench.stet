// The bench is a dark mat that's ruled in centimeters, so the sheet can be seen to grow.
import graphics { RenderPass }
import shading { Rgb, Vec2, abs, fract, mix, noise, rgb, smoothstep, vec2 }
import ../rules/sheet { column_count, row_count }
import ./lens { Lens }
import ./surface { Surface }

pub const mat = rgb(0.012, 0.024, 0.028)
const ruling = rgb(0.012, 0.022, 0.024)

pub fn draw(edit pass: RenderPass, surface: Surface, lens: Lens) {
  pass.fill(pixel => {
    place = pixel.position_2d()
    lines = 0.7 * ruled(place, 10, lens.pixel) + ruled(place, 50, lens.pixel)
    lamp = mix(0.45, 1.6, smoothstep(0.8, 0, (pixel.uv - vec2(0.42, 0.4)).length()))
    color = (mat * mix(0.93, 1.07, noise(place * 2.5)) + ruling * lines) * lamp
    color * mix(0.2, 1, smoothstep(-1.5, 4, distance_to_sheet(surface, place - vec2(1, 0.8))))
  })
}

fn ruled(place: Vec2, spacing: F32, pixel: F32) -> F32 {
  apart = (place / spacing + 0.5).map(x => abs(fract(x) - 0.5)) * spacing
  smoothstep(pixel * 1.2, 0, min(apart.x, apart.y))
}

// Any of the edges may be wavy, so this guesses at the nearest row and column, and goes by their
// ends.
fn distance_to_sheet(surface: Surface, place: Vec2) -> F32 {
  own = place.rotate(surface.heading * vec2(1, -1))
  column = column_near(surface, own, row_near(surface, own, column_count / 2))
  row = row_near(surface, own, column)
  past_row = max(surface.at(0, row).x - own.x, own.x - surface.at(column_count - 1, row).x)
  past_column = max(surface.at(column, 0).y - own.y, own.y - surface.at(column, row_count - 1).y)
  (vec2(past_row, past_column) + 2).max(Vec2.zero()).length() - 2
}

fn row_near(surface: Surface, own: Vec2, column: Int) -> Int {
  index_near(own.y, surface.at(column, 0).y, surface.at(column, row_count - 1).y, row_count)
}

fn column_near(surface: Surface, own: Vec2, row: Int) -> Int {
  index_near(own.x, surface.at(0, row).x, surface.at(column_count - 1, row).x, column_count)
}

fn index_near(place: F32, first: F32, last: F32, count: Int) -> Int {
  ((place - first) / (last - first) * F32(count - 1)).to_int_clamped(0, column_count)
}
