// How the cells are spread along one of the sheet's axes. Each lane stretches in its own way, and
// so slides past the next, which makes the grain wander. But lanes that slid far enough along both
// axes would fold the sheet over, so they're held back short of that.
import ../rules/cell { Axis }
import ../rules/sheet { Index, Sheet, cell_count, column_count, row_count }
import ./layout { millimeters }

// Sliding may flatten the corner between a cell's neighbors until it has lost this share of its
// area. If it lost it all, that would be a fold.
const most_flattening: F32 = 0.8

// Cell number `rank * along + lane * across` is in that rank and lane, for a pass along this axis.
data Grid { ranks: Int, lanes: Int, along: Int, across: Int }

table grid_of(axis: Axis) -> Grid {
  :rows    => Grid { ranks: column_count, lanes: row_count, along: row_count, across: 1 }
  :columns => Grid { ranks: row_count, lanes: column_count, along: 1, across: row_count }
}

// `places` has the middle of each cell, in millimeters, and `least` and `most` are their bounds.
// `free` is where they'd be if no lane had ever been held back. It `is_even` until it's first
// drawn out, and while the other axis is, nothing can fold.
pub type Spread {
  pub readonly places: List<F32>,
  pub readonly least: F32,
  pub readonly most: F32,
  free: List<F32>,
  axis: Axis,
  is_even: Bool = false,
}

pub fn Spread.of(sheet: Sheet, axis: Axis) -> Spread {
  free = free_places(sheet, axis)
  Spread { ..Spread.from(free, free, axis), is_even: true }
}

fn Spread.from(take places: List<F32>, take free: List<F32>, axis: Axis) -> Spread {
  Grid { ranks, lanes, along, across } = grid_of(axis)
  firsts = List.filled_by(lanes, lane => places[lane * across])
  lasts = List.filled_by(lanes, lane => places[(ranks - 1) * along + lane * across])
  Spread { least: firsts.min() else 0, most: lasts.max() else 0, places, free, axis }
}

// Each lane is centered on its cells' mean place, which keeps neighboring lanes closest to in step.
fn free_places(sheet: Sheet, axis: Axis) -> List<F32> {
  Grid { ranks, lanes, .. } = grid_of(axis)
  var places = List<F32>.filled(cell_count, 0), ends = List.filled(lanes, 0)
  var sums = List.filled(lanes, 0)
  for at, cell in sheet.cells {
    (lane, size) = (lane_of(at, axis), cell.size_along(axis))
    middle = ends[lane] + size / 2
    places[at] = millimeters(middle)
    sums[lane] += middle
    ends[lane] += size
  }

  means = sums.map(sum => millimeters(sum / ranks))
  for at in 0..cell_count { places[at] -= means[lane_of(at, axis)] }
  places
}

fn lane_of(at: Index, axis: Axis) -> Int {
  if axis is :rows { at % row_count } else { at / row_count }
}

// Follows the sheet's stretching along this axis, while the `other` stays as it is.
pub fn Spread.draw_out(edit self, sheet: Sheet, other: Spread) {
  free = free_places(sheet, @axis)
  if free == @free { return }
  var places = List.filled_by(cell_count, at => free[at] - (@free[at] - @places[at]))

  // Moving each rank as a whole can't fold the sheet, so it's only the sliding that's cut down.
  grid = grid_of(@axis)
  if not other.is_even and allowed_share(places, places, other.places, grid) < 1 {
    in_step = @moved_in_step(places)
    share = allowed_share(in_step, places, other.places, grid)
    for at, from in in_step { places[at] = from + (places[at] - from) * share }
  }

  self = Spread.from(places, free, @axis)
}

// The places, with each rank moved as far as its cells have to go on the whole.
fn Spread.moved_in_step(self, wanted: [F32]) -> List<F32> {
  Grid { ranks, lanes, along, across } = grid_of(@axis)
  var places = copy @places
  for rank in 0..ranks {
    cells = List.filled_by(lanes, lane => rank * along + lane * across)
    mean = cells.map(at => wanted[at] - @places[at]).sum() / F32(lanes)
    for at in cells { places[at] += mean }
  }

  places
}

// How far the cells can go from `safe` to `wanted`, from 0.0 to 1.0, with no corner too flat. They
// only move along one axis, so each corner's room changes at a steady rate on the way.
fn allowed_share(safe: [F32], wanted: [F32], sideways: [F32], grid: Grid) -> F32 {
  var share: F32 = 1
  for rank in 0..grid.ranks - 1 {
    for lane in 0..grid.lanes - 1 {
      first = rank * grid.along + lane * grid.across

      // A corner is made of one of a quad's sides along the lanes, and one of those across them.
      for side in 0..2 {
        a = first + side * grid.across
        lean = sideways[a + grid.along] - sideways[a]
        if lean == 0 { continue }
        for end in 0..2 {
          b = first + end * grid.along
          spacing = most_flattening * (sideways[b + grid.across] - sideways[b])
          room = corner_room(wanted, a, b, grid, spacing, lean)
          if room >= 0 { continue }
          safe_room = max(corner_room(safe, a, b, grid, spacing, lean), 0)
          share = min(share, safe_room / (safe_room - room))
        }
      }
    }
  }

  share
}

fn corner_room(places: [F32], a: Int, b: Int, grid: Grid, spacing: F32, lean: F32) -> F32 {
  (places[a + grid.along] - places[a]) * spacing - (places[b + grid.across] - places[b]) * lean
}
