// The cracks on the sheet. Each is a dark line with pink lips, as if it had been dyed, so that it
// shows on any metal. They're drawn over the sheet, and never under a few pixels wide.
import gpu
import graphics { RenderPass }
import shading { Quad, Rgb, Vec2, black, direction, mix, noise, saturate, sqrt, vec2 }
import ../rules/axis { Axis }
import ../rules/sheet { Index }
import ../shop/fissures { Fissures, fissures_of, in_crossing_order }
import ../shop/layout { millimeters }
import ../shop/piece { Piece }
import ../shop/tools { nearest_between }
import ./finish { dye }
import ./lens { Lens, lifted }

// Fissures in neighboring strands are joined if they're no more positions apart than this. A row is
// twice as wide as a column.
fn widest_jag(axis: Axis) -> Int {
  if axis is :rows { 2 } else { 1 }
}

// No bump is tall enough to hide metal that's more millimeters behind it than this.
const most_hidden: F32 = 8.5

// The part of a crack that's in one strand. It's open by `gape` millimeters to either side.
data Segment { from: Vec2, to: Vec2, gape: F32 }

pub type Cracks { segments: gpu.Buffer<Segment>? }

pub fn Cracks.of(piece: Piece, swing: F32) -> Cracks {
  segments = segments_of(piece, swing)
  Cracks { segments: if segments.is_empty() { none } else { gpu.Buffer.of(segments) } }
}

fn segments_of(piece: Piece, swing: F32 = 0) -> List<Segment> {
  Fissures { rows, columns } = fissures_of(piece.sheet)
  segments_along(piece, :rows, rows, swing) + segments_along(piece, :columns, columns, swing)
}

fn segments_along(piece: Piece, axis: Axis, strands: [List<Int>], swing: F32) -> List<Segment> {
  var segments = List<Segment>()
  for crossed in 0..strands.size {
    (strand, next) = (in_crossing_order(axis, crossed), in_crossing_order(axis, crossed + 1))
    for position in strands[strand] {
      at = axis.cell_at(position, strand)
      from = seen_at(piece, at, swing)
      joined = strands.get(next)?.first_where(other => (other - position).abs() <= widest_jag(axis))
      to = if joined is some(other) {
        seen_at(piece, axis.cell_at(other, next), swing)
      } else {
        from
      }

      depth = millimeters(piece.sheet.cells[at].crack)
      unevenness = mix(0.05, 0.3, noise(vec2(F32(position), F32(crossed)) * 0.15))
      segments.push(Segment { from, to, gape: sqrt(depth) * unevenness })
    }
  }

  segments
}

// Where a cell is drawn. If a bump or the wall of a hole hides it, this is the rim of that.
fn seen_at(piece: Piece, at: Index, swing: F32) -> Vec2 {
  (lie, place) = (piece.sheet.lie, piece.layout.place_of(at))
  var rim = lifted(place, piece.top_at(at)).y
  for lane in lie.lane_of(at) + 1..lie.lane_count() {
    nearer = lie.cell_at(lie.rank_of(at), lane)
    if piece.layout.place_of(nearer).y - place.y > most_hidden { break }
    rim = min(rim, lifted(piece.layout.place_of(nearer), piece.top_at(nearer)).y)
  }

  place.rotate(direction(swing)) + vec2(0, rim - place.y)
}

pub fn Cracks.draw(self, edit pass: RenderPass, lens: Lens) {
  segments = @segments else return
  unit = max(lens.pixel, lens.camera.size.y / 500)
  draw_lines(edit pass, segments, dye, 1.9 * unit, lens)
  draw_lines(edit pass, segments, black, 0.4 * unit, lens)
}

// Each line reaches `margin` past its segment's gape.
fn draw_lines(
  edit pass: RenderPass,
  segments: gpu.Buffer<Segment>,
  color: Rgb,
  margin: F32,
  lens: Lens,
) {
  pass.draw_quads(
    segments,
    :alpha,
    it => Quad.rectangle(
      it.from.mix(it.to, 0.5),
      (it.to - it.from).map(x => x.abs()) + 2 * (it.gape + margin + lens.pixel),
      0,
    ),
    (pixel, it) => {
      place = pixel.position_2d()
      away = (place - nearest_between(it.from, it.to, place)).length()
      color.with_alpha(saturate((it.gape + margin - away) / lens.pixel + 0.5))
    },
  )
}
