// The rolling mill. A pass takes the sheet a rank at a time. As a rank enters the rollers' bite,
// its bumps are pressed down to the stop. While it's there, cells that are thicker than the stop
// push metal into their lower neighbors, and as it leaves, it's stretched to fit the gap.
import ./cell { Cell, Length }
import ./sheet { Index, Sheet, cell_count, follows, is_reshaped_from, row_count }

// The rollers close no further than their stop, which is in microns.
pub type Stop = Int where 1000 <= it <= 6000

// Cells are drawn out in whole steps, so rounding can draw one out by a hair though nothing presses
// on it. Over several passes that would take a sheet well under a high stop, so such a cell is left
// alone. The exception is this stop, at which the jeweler's patterns were designed with the
// rounding in them. It costs only a micron here, and shop/pinned_patterns.tests depends on it.
const rounding_stop: Stop = 1400

// How many ranks are between the rollers at once.
pub const bite = 20

// A cell feels the pull of one that's stretching from up to a seventh of the sheet's width away.
const reaches_across = 7

// Whether there's anything left for the rollers to press on.
pub fn can_roll(sheet: Sheet, stop: Stop) -> Bool { sheet.cells.any(cell => cell.top() > stop) }

// `leaving` is the next of the sheet's ranks to come out, which is negative until the bite has
// filled, and `thickest` is the thickness of the thickest cell that goes in. A cell has been
// `touched` once it has stood over the stop in the bite, or has been filled or drawn out.
pub type Pass {
  pub readonly gap: Length,
  pub readonly stop: Stop,
  pub readonly leaving: Int = -bite,
  thickest: Int,
  pub readonly touched: List<Bool> = List.filled(cell_count, false),
}
  claim @gap >= @stop and @touched.size == cell_count

// A pass takes a fifth off the sheet's thickness. It takes less off one that's deeply carved, or
// its ridges would crack even if they had just been heated.
pub fn Pass.new(sheet: Sheet, stop: Stop) -> Pass {
  claim result.stop == stop and result.leaving == -bite

  var thickest = 0
  for cell in sheet.cells { thickest = max(thickest, cell.thickness()) }
  Pass { gap: max(max(sheet.mean_thickness() * 4 / 5, thickest * 3 / 4), stop), stop, thickest }
}

// Roughly the pass that would come after this one.
pub fn Pass.next(self, stop: Stop) -> Pass {
  Pass { gap: max(@gap * 4 / 5, stop), stop, thickest: @gap }
}

// A cautious guess at the work that this pass will add to a cell that resents nothing: pressing it
// down, stretching it, and pushing metal through it. A bump is only pressed to the stop, but this
// allows for all of its height. A thin cell may be dragged out as far as the thickest is.
pub fn Pass.likely_work(self, cell: Cell) -> Int {
  stretched_from = max(@thickest, @gap * 5 / 4)
  cell.bending_work(0) + (stretched_from - @gap) * 2_000_000 / (stretched_from + @gap) + 40_000
}

spec fn are_neighbors(a: Index, b: Index) -> Bool {
  (a / row_count - b / row_count).abs() + (a % row_count - b % row_count).abs() == 1
}

spec fn differs_only_in_ranks(after: Sheet, before: Sheet, first: Int, last: Int) -> Bool {
  every at in 0..cell_count {
    first <= before.lie.rank_of(at) <= last or identical(after.cells[at], before.cells[at])
  }
}

// Whether none of a rank's cells is thicker than the gap.
spec fn fits(sheet: Sheet, rank: Int, gap: Length) -> Bool {
  every at in 0..cell_count {
    if sheet.lie.rank_of(at) == rank { sheet.cells[at].volume <= sheet.cells[at].area * gap }
  }
}

// A cell only gives up metal that it has over the stop. Unless it's drawn out, it ends no lower
// than the stop or than it was. One that's under the stop only changes if it's filled or drawn out.
spec fn is_spared(after: Cell, before: Cell, stop: Stop) -> Bool {
  after.volume >= min(before.volume, before.area * stop)
    and (after.area > before.area or after.top() >= min(before.top(), stop))
    and (before.top() >= stop
      or after.volume > before.volume
      or after.area > before.area
      or identical(after, before))
}

spec fn keeps_to_stop(after: Sheet, before: Sheet, stop: Stop) -> Bool {
  every at in 0..cell_count { is_spared(after.cells[at], before.cells[at], stop) }
}

spec fn has_thicker_in(sheet: Sheet, rank: Int, stop: Stop) -> Bool {
  any lane in 0..sheet.lie.lane_count() {
    cell = sheet.cells[sheet.lie.cell_at(rank, lane)]
    cell.volume > cell.area * stop
  }
}

pub fn Pass.step(edit self, edit sheet: Sheet) {
  claim follows(sheet, old sheet) and is_reshaped_from(sheet, old sheet)
  claim @leaving == old @leaving + 1 and @gap == old @gap and @stop == old @stop

  // Metal only moves between neighbors, and only while they're in the bite.
  claim before Sheet.level(_, a, b, _) { are_neighbors(a, b) }
  claim differs_only_in_ranks(sheet, old sheet, old @leaving, old @leaving + bite)

  // All of its work counts as rolling, and none as a punch's.
  claim Sheet.bend never called

  // Nothing comes out thicker than the gap.
  claim fits(sheet, old @leaving, @gap)

  // Metal under the stop is spared.
  claim keeps_to_stop(sheet, old sheet, @stop)

  (entering, ranks) = (@leaving + bite, sheet.lie.rank_count())
  if entering < ranks { @press(edit sheet, entering) }
  last = min(entering, ranks - 1)
  for rank in max(@leaving, 0)..=last {
    // Sweeping in one direction alone would drive the metal toward one edge.
    @level_across(edit sheet, rank, is_downward: (rank + @leaving) % 2 == 0)
    if rank < last { @level_along(edit sheet, rank) }
  }

  if 0 <= @leaving < ranks {
    @stretch(edit sheet, @leaving)

    // A thin bump rises again as it's filled.
    @press(edit sheet, @leaving)
  }

  @leaving += 1
}

// Presses down whatever a punch has raised over the stop.
fn Pass.press(edit self, edit sheet: Sheet, rank: Int) {
  claim is_reshaped_from(sheet, old sheet) and keeps_to_stop(sheet, old sheet, @stop)
  claim differs_only_in_ranks(sheet, old sheet, rank, rank)

  lie = sheet.lie
  for lane in 0..lie.lane_count() {
    at = lie.cell_at(rank, lane)
    if sheet.cells[at].top() > @stop { @touched[at] = true }
    sheet.press(at, @stop)
  }
}

fn Pass.level_across(edit self, edit sheet: Sheet, rank: Int, is_downward: Bool) {
  claim is_reshaped_from(sheet, old sheet) and keeps_to_stop(sheet, old sheet, @stop)
  claim differs_only_in_ranks(sheet, old sheet, rank, rank)

  (lie, lanes) = (sheet.lie, sheet.lie.lane_count())
  for k in 1..lanes {
    invariant keeps_to_stop(sheet, old sheet, @stop)

    lane = if is_downward { k } else { lanes - k }
    @level(edit sheet, lie.cell_at(rank, lane - 1), lie.cell_at(rank, lane))
  }
}

fn Pass.level_along(edit self, edit sheet: Sheet, rank: Int) {
  claim is_reshaped_from(sheet, old sheet) and keeps_to_stop(sheet, old sheet, @stop)
  claim differs_only_in_ranks(sheet, old sheet, rank, rank + 1)

  lie = sheet.lie
  for lane in 0..lie.lane_count() {
    invariant keeps_to_stop(sheet, old sheet, @stop)

    @level(edit sheet, lie.cell_at(rank, lane), lie.cell_at(rank + 1, lane))
  }
}

fn Pass.level(edit self, edit sheet: Sheet, a: Index, b: Index) {
  claim keeps_to_stop(sheet, old sheet, @stop)

  volume = sheet.cells[a].volume
  sheet.level(a, b, @stop)
  if sheet.cells[a].volume != volume { (@touched[a], @touched[b]) = (true, true) }
}

// A cell stretches at least as much as its neighborhood does, since they're all one piece. One
// that's thicker than the rest stretches more, and that's what makes straight grain wander.
fn Pass.stretch(edit self, edit sheet: Sheet, rank: Int) {
  claim is_reshaped_from(sheet, old sheet) and keeps_to_stop(sheet, old sheet, @stop)
  claim differs_only_in_ranks(sheet, old sheet, rank, rank)
  claim fits(sheet, rank, @gap)

  // A rank is only drawn out if some of it is thicker than the stop.
  claim has_thicker_in(old sheet, rank, @stop) or identical(sheet, old sheet)

  (lie, gap) = (sheet.lie, @gap)
  thicknesses =
    List.filled_by(lie.lane_count(), lane => sheet.cells[lie.cell_at(rank, lane)].thickness())
  for lane, thickness in thicknesses {
    invariant every at in 0..cell_count {
      if lie.rank_of(at) == rank and lie.lane_of(at) < lane {
        sheet.cells[at].volume <= sheet.cells[at].area * gap
      }
    }

    // A cell is clear if nothing presses on it or pulls it.
    (at, around) = (lie.cell_at(rank, lane), mean_near(thicknesses, lane))
    is_clear = around <= gap and not sheet.cells[at].is_thicker_than(gap)
    is_rounded = @stop == rounding_stop and thickness > @stop
    if is_clear and not is_rounded { continue }
    dragged_to = (thickness * gap / max(around, gap)).clamp(gap / 4 + 1, gap)
    if sheet.cells[at].is_thicker_than(dragged_to) { @touched[at] = true }
    sheet.squeeze(at, dragged_to)
  }
}

// Nearer lanes count for more.
fn mean_near(values: [Int], lane: Int) -> Int {
  require 0 <= lane < values.size
  spec most = values.max() else 0

  claim result <= most

  reach = values.size / reaches_across
  var sum = 0, weights = 0
  for other in max(lane - reach, 0)..min(lane + reach + 1, values.size) {
    invariant weights >= 0 and sum <= weights * most

    weight = reach + 1 - (other - lane).abs()
    sum += values[other] * weight
    weights += weight
  }

  sum / weights
}
