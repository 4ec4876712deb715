// How the bench appears on the canvas. It's seen from above and a little in front, so higher things
// are drawn further up, and the sheet shows its front edge.
import shading { Camera2d, Vec2, exp, mix, vec2 }
import ../shop/piece { Piece }

pub const tilt: F32 = 0.5

// The least that's in view from top to bottom, in millimeters.
const least_height: F32 = 76

// Where a point that's `height` above the bench is drawn.
pub fn lifted(place: Vec2, height: F32) -> Vec2 { vec2(place.x, place.y - height * tilt) }

// `span` is how much of the bench has to be in view from side to side, and `pixel` is the size of
// one of the canvas's pixels. Both are in millimeters.
pub type Lens { pub readonly camera: Camera2d, pub readonly pixel: F32, span: F32 }

pub fn Lens.new(piece: Piece) -> Lens {
  Lens {
    camera: Camera2d { top_left: vec2(0, 0), size: vec2(1, 1) },
    pixel: 1,
    span: span_of(piece),
  }
}

// Draws back smoothly as the sheet grows. `canvas` is a size in pixels.
pub fn Lens.follow(edit self, piece: Piece, canvas: Vec2, seconds: F32) {
  @span = mix(span_of(piece), @span, exp(-5 * seconds))
  @pixel = max(@span / canvas.x, least_height / canvas.y)
  size = canvas * @pixel
  @camera = Camera2d { top_left: vec2(0, -2) - size / 2, size }
}

fn span_of(piece: Piece) -> F32 {
  2.1 * max(-piece.layout.bounds().left, piece.layout.bounds().right) + 8
}

// The place on the sheet's surface that's drawn at `uv`, which runs from (0, 0) to (1, 1).
pub fn Lens.place_at(self, uv: Vec2, piece: Piece) -> Vec2 {
  lifted(@camera.top_left + uv * @camera.size, -piece.thickness)
}
