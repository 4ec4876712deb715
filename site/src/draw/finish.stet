// What work and heat do to the look of the metal. A `cell` is a column and a row, with fractions,
// so these marks stretch along with the sheet.
import graphics { Fragment }
import shading {
  Rgb, Vec2, Vec3, abs, floor, fract, mix, noise, random, rgb, saturate, smoothstep, sqrt, vec2,
  vec3,
}
import ../rules/sheet { row_count }

// How many columns there are to each crack.
const crack_spacing: F32 = 11

// How the surface leans, on top of its shape. A handmade sheet is never quite true, and until it's
// polished it has fine scratches along its length.
pub fn unevenness(place: Vec2, polish: F32) -> Vec3 {
  scratches = noise(place * vec2(0.15, 5)) + noise(place * vec2(0.5, 11)) - 1
  ripple = vec2(noise(place * 0.06), noise(place * 0.06 + 40)) - 0.5
  vec3(ripple.x * 0.13, ripple.y * 0.13 + scratches * 0.14 * (1 - polish), 0)
}

pub fn blotches(cell: Vec2) -> F32 {
  0.7 * noise(cell * vec2(0.04, 0.06)) + 0.3 * noise(cell * vec2(0.15, 0.2))
}

// Heat leaves a film of straw, plum and blue.
pub fn tarnished(color: Rgb, blotch: F32, tarnish: F32) -> Rgb {
  (straw, plum, blue) = (rgb(0.72, 0.52, 0.3), rgb(0.45, 0.28, 0.3), rgb(0.3, 0.33, 0.45))
  film = straw.mix(plum, smoothstep(0.35, 0.6, blotch)).mix(blue, smoothstep(0.6, 0.8, blotch))
  color.mix(color * film, 0.75 * tarnish)
}

pub fn glow(heat: F32) -> Rgb {
  square = heat * heat
  rgb(1.15 * square, 0.2 * square * square * heat, 0.005 * square)
}

// How much of a pixel is in a crack, where the cells are cracked to `depth` millimeters. Cracks run
// across the sheet, since it was stretched along its length, and a deeper one gapes wider.
pub fn crack_cover(pixel: Fragment, cell: Vec2, depth: F32) -> F32 {
  jags = 3 * noise(cell * vec2(0.06, 0.16)) + 1.1 * noise(cell * vec2(0.15, 0.8))
  along = (cell.x + jags) / crack_spacing
  number = floor(along).to_int_clamped(0, 99) + if cell.y < F32(row_count / 2) { 100 } else { 0 }
  columns_away = abs(fract(along) - mix(0.2, 0.8, random(number))) * crack_spacing
  half_width = sqrt(max(depth, 0)) * mix(0.1, 0.6, random(number + 1000))
  column_step = pixel.width_of(_ => cell.x)
  saturate((half_width - columns_away) / column_step + 0.5) * saturate(3 * half_width / column_step)
}
