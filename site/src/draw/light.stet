// Metal has almost no color of its own. What we see is the room, tinted.
import shading { Rgb, Vec2, Vec3, exp, mix, rgb, sin, smoothstep, vec2, vec3 }

const window_light = rgb(1, 0.98, 0.95)
const room_light = rgb(0.27, 0.27, 0.29)
const lamp_light = rgb(0.5, 0.4, 0.3)

// Where a surface sends the eye, for a place that's given as a share of the view from its middle.
// The eye sways a little, as if the piece were being turned to the light.
pub fn reflection(normal: Vec3, place: Vec2, time: F32) -> Vec2 {
  sway = vec2(sin(time * 0.31) * 0.22, sin(time * 0.19) * 0.06)
  ray = Vec3.of(place * 0.9 + sway, -1).normalize_or_zero()
  (ray - normal * 2 * ray.dot(normal)).xy()
}

// The light that comes from a direction: a broad window, a bright bar across it, and a low lamp.
// A rough surface, whose `gloss` is 0.0, blurs them together.
pub fn room(toward: Vec2, gloss: F32) -> Rgb {
  window = smoothstep(1.15, 0.1, (toward - vec2(-0.3, -0.35)).length())
  across = (toward.dot(vec2(0.85, 0.5)) + 0.1) / mix(0.3, 0.09, gloss)
  bar = exp(-across * across) * mix(0.15, 0.7, gloss)
  lamp = smoothstep(0.45, 0.05, (toward - vec2(0.75, 0.45)).length())
  room_light * smoothstep(1.5, 0, toward.y)
    + window_light * (mix(0.62 * window, 0.6 * window * window * window, gloss) + bar)
    + lamp_light * lamp
}

// Rolls off the brightest light, so that a highlight keeps its hue.
pub fn exposed(light: Rgb) -> Rgb { light * 1.15 / (light * light * 0.9 + 1).map(x => x.sqrt()) }
