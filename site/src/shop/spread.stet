// How the cells are spread along one of the sheet's axes. Each strand stretches in its own way, and
// so slides past the next, which makes the grain wander. But strands that slid far enough along
// both axes would fold the sheet over, so they're held back short of that.
import ../rules/axis { Axis }
import ../rules/sheet { Sheet, cell_count }
import ./layout { millimeters }

// Sliding may flatten the corner between a cell's neighbors until it has lost this share of its
// area. If it lost it all, that would be a fold.
const most_flattening: F32 = 0.8

// `places` has the middle of each cell, in millimeters, and `least` and `most` are their bounds.
// `free` is where they'd be if no strand had ever been held back. It `is_even` until it's first
// drawn out, and while the other axis is, nothing can fold.
pub type Spread {
  pub readonly places: List<F32>,
  pub readonly least: F32,
  pub readonly most: F32,
  free: List<F32>,
  axis: Axis,
  is_even: Bool = false,
}

pub fn Spread.of(sheet: Sheet, axis: Axis) -> Spread {
  free = free_places(sheet, axis)
  Spread { ..Spread.from(free, free, axis), is_even: true }
}

fn Spread.from(take places: List<F32>, take free: List<F32>, axis: Axis) -> Spread {
  last = axis.position_count - 1
  firsts = List.filled_by(axis.strand_count, strand => places[axis.cell_at(0, strand)])
  lasts = List.filled_by(axis.strand_count, strand => places[axis.cell_at(last, strand)])
  Spread { least: firsts.min() else 0, most: lasts.max() else 0, places, free, axis }
}

// Each strand is centered on its cells' mean place, which keeps neighbors closest to in step.
fn free_places(sheet: Sheet, axis: Axis) -> List<F32> {
  var places = List<F32>.filled(cell_count, 0), ends = List.filled(axis.strand_count, 0)
  var sums = List.filled(axis.strand_count, 0)
  for at, cell in sheet.cells {
    (strand, size) = (axis.strand_of(at), cell.size_along(axis))
    middle = ends[strand] + size / 2
    places[at] = millimeters(middle)
    sums[strand] += middle
    ends[strand] += size
  }

  means = sums.map(sum => millimeters(sum / axis.position_count))
  for at in 0..cell_count { places[at] -= means[axis.strand_of(at)] }
  places
}

// Follows the sheet's stretching along this axis, while the `other` stays as it is.
pub fn Spread.draw_out(edit self, sheet: Sheet, other: Spread) {
  free = free_places(sheet, @axis)
  if free == @free { return }
  var places = List.filled_by(cell_count, at => free[at] - (@free[at] - @places[at]))

  // Moving the strands in step can't fold the sheet, so it's only the sliding that's cut down.
  if not other.is_even and allowed_share(places, places, other.places, @axis) < 1 {
    in_step = @moved_in_step(places)
    share = allowed_share(in_step, places, other.places, @axis)
    for at, from in in_step { places[at] = from + (places[at] - from) * share }
  }

  self = Spread.from(places, free, @axis)
}

// The places, with all the cells at each position moved as far as they have to go on the whole.
fn Spread.moved_in_step(self, wanted: [F32]) -> List<F32> {
  var places = copy @places
  for position in 0..@axis.position_count {
    cells = List.filled_by(@axis.strand_count, strand => @axis.cell_at(position, strand))
    mean = cells.map(at => wanted[at] - @places[at]).sum() / F32(cells.size)
    for at in cells { places[at] += mean }
  }

  places
}

// How far the cells can go from `safe` to `wanted`, from 0.0 to 1.0, with no corner too flat. They
// only move along one axis, so each corner's room changes at a steady rate on the way.
fn allowed_share(safe: [F32], wanted: [F32], sideways: [F32], axis: Axis) -> F32 {
  (along, across) = (axis.along, axis.across)
  var share: F32 = 1
  for position in 0..axis.position_count - 1 {
    for strand in 0..axis.strand_count - 1 {
      first = position * along + strand * across

      // A corner is made of one of a quad's sides along the strands, and one of those across them.
      for side in 0..2 {
        a = first + side * across
        lean = sideways[a + along] - sideways[a]
        if lean == 0 { continue }
        for end in 0..2 {
          b = first + end * along
          spacing = most_flattening * (sideways[b + across] - sideways[b])
          room = corner_room(wanted, a, b, axis, spacing, lean)
          if room >= 0 { continue }
          safe_room = max(corner_room(safe, a, b, axis, spacing, lean), 0)
          share = min(share, safe_room / (safe_room - room))
        }
      }
    }
  }

  share
}

fn corner_room(places: [F32], a: Int, b: Int, axis: Axis, spacing: F32, lean: F32) -> F32 {
  (places[a + axis.along] - places[a]) * spacing - (places[b + axis.across] - places[b]) * lean
}
