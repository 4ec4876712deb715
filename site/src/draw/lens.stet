// How the bench appears on the canvas. It's seen from above and a little in front, so higher things
// are drawn further up, and the sheet shows its front edge.
import shading { Camera2d, Vec2, cos, exp, sin, vec2 }
import ../shop/layout { Bounds }
import ../shop/piece { Piece }

pub const tilt: F32 = 0.5

// The least that's in view from top to bottom, in millimeters.
const least_height: F32 = 76

// Where a point that's `height` above the bench is drawn.
pub fn lifted(place: Vec2, height: F32) -> Vec2 { vec2(place.x, place.y - height * tilt) }

// `span` is how much of the bench has to be in view each way, and `pixel` is the size of one of the
// canvas's pixels. Both are in millimeters.
pub type Lens { pub readonly camera: Camera2d, pub readonly pixel: F32, span: Vec2 }

// `canvas` is a size in pixels.
pub fn Lens.new(piece: Piece, canvas: Vec2) -> Lens {
  Lens.showing(span_for(extent_of(piece, 0)), canvas)
}

fn Lens.showing(span: Vec2, canvas: Vec2) -> Lens {
  pixel = max(span.x / canvas.x, span.y / canvas.y)
  size = canvas * pixel
  Lens { camera: Camera2d { top_left: vec2(0, -2) - size / 2, size }, pixel, span }
}

// Draws back smoothly as the sheet grows or swings round, but never lags so far that it cuts any
// off.
pub fn Lens.follow(edit self, piece: Piece, swing: F32, canvas: Vec2, seconds: F32) {
  extent = extent_of(piece, swing)
  eased = span_for(extent).mix(@span, exp(-5 * seconds))
  self = Lens.showing(eased.max(extent + vec2(2, 8)), canvas)
}

// The size of a box that's centered on the bench, and holds the sheet.
fn extent_of(piece: Piece, swing: F32) -> Vec2 {
  Bounds { left, right, back, front } = piece.layout.bounds()
  size = vec2(max(-left, right), max(-back, front)) * 2
  size * cos(swing) + vec2(size.y, size.x) * sin(swing)
}

// There's room above and below the sheet for the caption and the waiting jobs.
fn span_for(extent: Vec2) -> Vec2 { vec2(1.05 * extent.x + 8, max(1.3 * extent.y, least_height)) }

// The place on the sheet's surface that's drawn at `uv`, which runs from (0, 0) to (1, 1).
pub fn Lens.place_at(self, uv: Vec2, piece: Piece) -> Vec2 {
  lifted(@camera.top_left + uv * @camera.size, -piece.thickness)
}
