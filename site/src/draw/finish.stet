// What work and heat do to the look of the metal. A `cell` is a column and a row, with fractions,
// so these marks stretch along with the sheet.
import shading { Rgb, Vec2, noise, rgb, smoothstep, vec2 }

// Cracked metal is marked in a color that no metal has, hot or cold.
pub const dye = rgb(1, 0.02, 0.2)

// How the surface leans, on top of its shape. A handmade sheet is never quite true, and until it's
// polished it has fine scratches along its rows.
pub fn unevenness(own_place: Vec2, polish: F32) -> Vec2 {
  scratches = noise(own_place * vec2(0.15, 5)) + noise(own_place * vec2(0.5, 11)) - 1
  ripple = vec2(noise(own_place * 0.06), noise(own_place * 0.06 + 40)) - 0.5
  vec2(ripple.x * 0.13, ripple.y * 0.13 + scratches * 0.14 * (1 - polish))
}

pub fn blotches(cell: Vec2) -> F32 {
  0.7 * noise(cell * vec2(0.04, 0.06)) + 0.3 * noise(cell * vec2(0.15, 0.2))
}

// Heat leaves a film of straw, plum and blue.
pub fn tarnished(color: Rgb, blotch: F32, tarnish: F32) -> Rgb {
  (straw, plum, blue) = (rgb(0.72, 0.52, 0.3), rgb(0.45, 0.28, 0.3), rgb(0.3, 0.33, 0.45))
  film = straw.mix(plum, smoothstep(0.35, 0.6, blotch)).mix(blue, smoothstep(0.6, 0.8, blotch))
  color.mix(color * film, 0.75 * tarnish)
}

pub fn glow(heat: F32) -> Rgb {
  square = heat * heat
  rgb(1.15 * square, 0.2 * square * square * heat, 0.005 * square)
}
