// The top of the sheet. It's a mesh with a corner at each cell, colored by the layer that shows.
import gpu
import graphics { Fragment, RenderPass }
import shading { Rgb, Vec2, Vec3, direction, mix, round, saturate, smoothstep, srgb, vec2 }
import ../rules/cell { whole }
import ../rules/lie { Lie }
import ../rules/sheet { cell_count, column_count, row_count }
import ../shop/layout { heading_of, millimeters }
import ../shop/piece { Piece }
import ./finish { blotches, dye, glow, tarnished, unevenness }
import ./lens { Lens, lifted }
import ./light { exposed, reflection, room }

// What the GPU knows of a cell. `x` and `y` are its own place, as Layout gives it. `grain` is how
// many layers are left, with a fraction, so it changes smoothly from cell to cell, and the
// pattern's lines are its contours.
pub data Spot {
  x: F32,
  y: F32,
  top: F32,
  grain: F32,
  heat: F32,
  tarnish: F32,
  polish: F32,
  crack: F32,
}

pub Spot is vector

pub fn Spot.own_place(self) -> Vec2 { vec2(@x, @y) }

pub data Tint { bare: Rgb, patina: Rgb }

// `heading` is where the sheet's rows point, which may be partway round from the way that it lies.
pub type Surface {
  spots: gpu.Buffer<Spot>,
  pub readonly tints: gpu.Buffer<Tint>,
  pub readonly lie: Lie,
  pub readonly heading: Vec2,
}

pub fn Surface.of(piece: Piece, swing: F32) -> Surface {
  spots = List.filled_by(cell_count, at => {
    (cell, finish) = (piece.sheet.cells[at], piece.finishes[at])
    Vec2 { x, y } = piece.layout.own_place_of(at)
    Spot {
      x,
      y,
      top: piece.top_at(at),
      grain: F32(cell.layers.size - 1) + F32(cell.skin) / F32(whole),
      heat: finish.heat,
      tarnish: finish.tarnish,
      polish: finish.polish,
      crack: millimeters(cell.crack),
    }
  })

  tints =
    piece.sheet.stack.map(metal => Tint { bare: srgb(metal.bare), patina: srgb(metal.patina) })
  lie = piece.sheet.lie
  Surface {
    spots: gpu.Buffer.of(spots),
    tints: gpu.Buffer.of(tints),
    lie,
    heading: heading_of(lie).rotate(direction(swing)),
  }
}

// Past an edge, this gives the nearest cell.
pub fn Surface.at(self, column: Int, row: Int) -> Spot {
  @spots.items()[column.clamp(0, column_count - 1) * row_count + row.clamp(0, row_count - 1)]
}

pub fn Surface.place_of(self, spot: Spot) -> Vec2 { spot.own_place().rotate(@heading) }

// `cell` is a column and a row, and `on_bench` is a rank and a lane. `lean` points downhill, in the
// sheet's own directions, and `hollow` is how far the surface is below its surroundings.
data Corner { spot: Spot, cell: Vec2, on_bench: Vec2, lean: Vec2, hollow: F32 }

// Each lane is a strip, and they're drawn from back to front. Within one, the left comes first, and
// that's what swings to the back in a turn.
pub fn Surface.draw(self, edit pass: RenderPass, lens: Lens, time: F32) {
  last_rank = F32(@lie.rank_count() - 1)
  pass.draw(
    :triangle_strip,
    2 * @lie.rank_count(),
    @lie.lane_count() - 1,
    :alpha,
    (vertex, strip) => {
      corner = @corner(vertex / 2, strip + vertex % 2)
      (lens.camera.project(lifted(@place_of(corner.spot), corner.spot.top)), corner)
    },
    (pixel, corner, _) => {
      exposed(@shade(pixel, corner, lens, time))
        .with_alpha(rim_cover(pixel, corner.on_bench, last_rank))
    },
  )
}

fn Surface.corner(self, rank: Int, lane: Int) -> Corner {
  (column, row) = @lie.column_and_row(rank, lane)
  (spot, along) = (@at(column, row), @at(column + 1, row) - @at(column - 1, row))
  across = @at(column, row + 1) - @at(column, row - 1)

  // Rows and columns may run at a slant, so a step along either is partly a step along the other.
  lean = vec2(
    across.top * along.y - along.top * across.y,
    along.top * across.x - across.top * along.x,
  ) / along.own_place().cross(across.own_place())
  (columns, rows) = ((6 / along.x).to_int_clamped(1, 12), (6 / across.y).to_int_clamped(1, 6))
  around = @at(column - columns, row)
    + @at(column + columns, row)
    + @at(column, row - rows)
    + @at(column, row + rows)
  Corner {
    spot,
    cell: vec2(F32(column), F32(row)),
    on_bench: vec2(F32(rank), F32(lane)),
    lean,
    hollow: around.top / 4 - spot.top,
  }
}

fn Surface.shade(self, pixel: Fragment, corner: Corner, lens: Lens, time: F32) -> Rgb {
  Spot { heat, tarnish, polish, .. } = corner.spot
  (grain, blotch) = (@grain_at(corner.cell), blotches(corner.cell))
  metal = layer_color(@tints, grain, pixel.width_of(_ => grain), polish)
  color = tarnished(metal, blotch, tarnish) * mix(1, 0.04, smoothstep(0, 0.65, heat))

  lean = corner.lean + unevenness(corner.spot.own_place(), polish)
  normal = Vec3.of(lean.rotate(@heading), 2).normalize_or_zero()
  light = room(reflection(normal, @place_of(corner.spot) / lens.camera.size.x, time), polish)
  shine = light * light * light * 0.035 * polish
  lit = (color * light + shine) * (1 - 0.35 * smoothstep(0, 3, corner.hollow))
  hot = glow(heat * mix(0.8, 1.1, blotch)) * mix(0.4, 1.25, metal.g.sqrt())
  (column, row) = nearest_to(corner.cell)
  (lit + hot).mix(dye * 0.3, if @at(column, row).crack > 0 { 0.25 } else { 0 })
}

// The sheet's sides and back may be curved, so they're faded out over their last pixel. Its front
// meets the edge.
fn rim_cover(pixel: Fragment, on_bench: Vec2, last_rank: F32) -> F32 {
  sides = min(on_bench.x, last_rank - on_bench.x) / pixel.width_of(_ => on_bench.x)
  saturate(min(sides, on_bench.y / pixel.width_of(_ => on_bench.y)))
}

fn nearest_to(cell: Vec2) -> (Int, Int) {
  (round(cell.x).to_int_clamped(0, column_count), round(cell.y).to_int_clamped(0, row_count))
}

// A quadratic B-spline of the nine nearest cells, which leaves no corners in the contours.
fn Surface.grain_at(self, cell: Vec2) -> F32 {
  (column, row) = nearest_to(cell)
  var sum: F32 = 0
  for right in -1..=1 {
    for down in -1..=1 {
      weight = spline(cell.x - F32(column), right) * spline(cell.y - F32(row), down)
      sum += @at(column + right, row + down).grain * weight
    }
  }

  sum
}

fn spline(offset: F32, side: Int) -> F32 {
  if side == 0 { return 0.75 - offset * offset }
  toward = 0.5 + offset * F32(side)
  toward * toward / 2
}

// The color at a height in the stack, which is counted in layers. `blur` is a pixel's size in
// layers.
pub fn layer_color(tints: gpu.Buffer<Tint>, grain: F32, blur: F32, polish: F32) -> Rgb {
  last = tints.size - 1
  seam = round(grain).to_int_clamped(0, 64)
  (below, above) = (tints.items()[(seam - 1).clamp(0, last)], tints.items()[min(seam, last)])
  share = saturate((grain - F32(seam)) / max(blur, 0.001) + 0.5)
  below.bare.mix(above.bare, share).mix(below.patina.mix(above.patina, share), polish)
}
