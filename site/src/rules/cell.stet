// One cell of the sheet: a narrow pillar of metal that remembers its layers.
//
// Everything is a whole number, so nothing is lost to rounding. Lengths and heights are in microns.
// An area is given as the length of a strip that's as wide as a new cell, so a volume is just an
// area times a height.
import ./axis { Axis }
import ./metals { Work, most_work }

pub type Microns = Int where 0 <= it <= 1_000_000
pub type Length = Int where 1 <= it <= 1_000_000
pub type Area = Length
pub type Volume = Int where 1 <= it <= 1_000_000_000

pub const first_width = 500

// The ways that a cell has been rolled.
pub type Rolled = neither | rows | columns | both

// Shares are counted in parts of this.
pub const whole = 16_384
pub type Share = Int where 0 <= it <= whole

// Each this much work past the limit deepens a crack by a micron.
const work_per_micron = 400

// `layers[k]` is how much of the stack's layer k is here, counting from the bottom. Layers are only
// ever taken off the end, so they can't change order, and the last is the one that shows.
// - `skin` is the share of that last layer that hasn't been cut away.
// - `lift` is how far a punch has raised the underside off the bench.
// - `length` is along the cell's row, and `width` along its column, however the sheet lies.
// - The limits are how much work it takes without cracking, while that axis runs from left to
//   right.
// - `work` is all the work since the last heating, and `rolled` is the ways that it has been rolled
//   since then. `worked_along` is how the sheet lay for the latest of that work.
// - `crack` is a depth from the surface, and `cracked_along` is how the sheet lay when it began.
pub type Cell {
  pub readonly layers: List<Volume>,
  pub readonly volume: Volume,
  pub readonly area: Area,
  pub readonly length: Length,
  pub readonly width: Length = first_width,
  pub readonly rows_limit: Work,
  pub readonly columns_limit: Work,
  pub readonly skin: Share = whole,
  pub readonly lift: Microns = 0,
  pub readonly work: Work = 0,
  pub readonly rolled: Rolled = :neither,
  pub readonly worked_along: Axis = :rows,
  pub readonly crack: Microns = 0,
  pub readonly cracked_along: Axis = :rows,
}
  claim @layers.size >= 1 and @volume == @layers.sum()
  // Its sides make up its area, to within a micron of each.
  claim @length * @width <= @area * first_width < (@length + 1) * (@width + 1)
  // Soft metal has no memory of the rollers.
  claim @work > 0 or @rolled == :neither

pub fn Cell.new(
  layer_count: Int,
  layer_volume: Volume,
  length: Length,
  limits: (Work, Work),
) -> Cell {
  require layer_count >= 1
  claim result.layers == List.filled(layer_count, layer_volume)
  claim result.limits() == limits and result.work == 0 and result.crack == 0
  claim result.length == length and result.width == first_width and result.lift == 0

  Cell {
    layers: List.filled(layer_count, layer_volume),
    volume: layer_count * layer_volume,
    area: length,
    length,
    rows_limit: limits.0,
    columns_limit: limits.1,
  }
}

// How much of one of the stack's layers is here.
pub fn Cell.amount(self, layer: Int) -> Int { @layers.get(layer) else 0 }

pub fn Cell.thickness(self) -> Int { @volume / @area }

// The height of the surface above the bench.
pub fn Cell.top(self) -> Int { @lift + @thickness() }

pub fn Cell.is_thicker_than(self, microns: Length) -> Bool { @volume > @area * microns }

pub fn Cell.size_along(self, axis: Axis) -> Length {
  if axis is :rows { @length } else { @width }
}

pub spec fn Cell.limits(self) -> (Work, Work) { (@rows_limit, @columns_limit) }

pub fn Cell.limit_along(self, axis: Axis) -> Work {
  if axis is :rows { @rows_limit } else { @columns_limit }
}

// The limit that its latest work was held to. Turning the sheet doesn't change this.
pub fn Cell.limit(self) -> Work { @limit_along(@worked_along) }

// How many times as much the rollers harden it as they would if it had just been heated. Metal
// resents a change of direction.
pub fn Cell.resentment(self, axis: Axis) -> Int {
  claim result
    == if (@rolled, axis) is (:both, _) | (:rows, :columns) | (:columns, :rows) { 2 } else { 1 }

  if @rolled.and_along(axis) is :both { 2 } else { 1 }
}

fn Rolled.and_along(self, axis: Axis) -> Rolled {
  match axis {
    :rows => if self is :neither | :rows { :rows } else { :both }
    :columns => if self is :neither | :columns { :columns } else { :both }
  }
}

pub spec fn is_thicker(a: Cell, b: Cell) -> Bool { a.volume * b.area > b.volume * a.area }

// What working a cell may do to it, while `axis` runs from left to right. It keeps the same layers,
// gets no softer, and only grows that way. A crack only begins or deepens if the work since the
// last heating is past the limit, and any more work that ends past the limit leaves one.
pub spec fn is_worked_from(after: Cell, before: Cell, axis: Axis) -> Bool {
  limit = before.limit_along(axis)
  after.layers.size == before.layers.size
    and after.limits() == before.limits()
    and after.work >= before.work
    and after.worked_along == (if after.work > before.work { axis } else { before.worked_along })
    and (after.rolled == before.rolled or after.rolled == before.rolled.and_along(axis))
    and after.area >= before.area
    and after.length >= before.length
    and after.width >= before.width
    and (if axis is :rows { after.width == before.width } else { after.length == before.length })
    and after.skin == before.skin
    and (after.crack == before.crack or after.crack > before.crack and after.work > limit)
    and (after.crack > 0 or after.work == before.work or after.work <= limit)
}

// A cell that the rollers harden at all remembers which way they ran.
pub spec fn is_rolled_from(after: Cell, before: Cell, axis: Axis) -> Bool {
  is_worked_from(after, before, axis)
    and (after.work == before.work or after.rolled == before.rolled.and_along(axis))
}

// Bending moves no metal in or out, and all of it counts as work, `times` over.
pub spec fn is_bent_from(after: Cell, before: Cell, lift: Microns, times: Int) -> Bool {
  after.lift == lift
    and (after.layers, after.area) == (before.layers, before.area)
    and (after.length, after.width) == (before.length, before.width)
    and after.work == min(before.work + times * before.bending_work(lift), most_work)
}

// A cell that's no higher than the stop is left alone. Any other is bent down to it, or is flat.
pub spec fn is_pressed_from(after: Cell, before: Cell, stop: Length, axis: Axis) -> Bool {
  if before.top() <= stop { return identical(after, before) }
  after.top() == max(stop, before.thickness())
    and is_bent_from(after, before, after.lift, before.resentment(axis))
}

// A cell that already fits is left alone. Any other is drawn out just far enough, and gets harder.
pub spec fn is_squeezed_from(after: Cell, before: Cell, thickness: Length, axis: Axis) -> Bool {
  if before.volume <= before.area * thickness { return identical(after, before) }
  strain = before.resentment(axis) * before.stretching_work(after.area)
  (after.area - 1) * thickness < after.volume <= after.area * thickness
    and (after.layers, after.lift) == (before.layers, before.lift)
    and after.work >= min(before.work + 1, most_work)
    and after.work == min(before.work + strain, most_work)
}

// The cell covers as much of the bench as it did, and is as far off it.
pub spec fn lies_as(after: Cell, before: Cell) -> Bool {
  (after.area, after.length, after.width, after.lift)
    == (before.area, before.length, before.width, before.lift)
}

// What cutting `volume` off a cell does to it. Every layer under the new surface is as it was, the
// metal is just as hard, and a crack only loses the depth that was cut away.
pub spec fn is_cut_from(after: Cell, before: Cell, volume: Size) -> Bool {
  surface = after.layers.size - 1
  depth = (before.volume - after.volume).ceil_div(before.area)
  after.volume == max(before.volume - volume, 1)
    and surface < before.layers.size
    and (every k in 0..surface { after.layers[k] == before.layers[k] })
    and after.layers[surface] <= before.layers[surface]
    and (after.work, after.limits()) == (before.work, before.limits())
    and (after.rolled, after.worked_along) == (before.rolled, before.worked_along)
    and lies_as(after, before)
    and after.crack == max(before.crack - depth, 0)
}

// Heating makes the metal soft again, with no memory of the rollers, and that's all. It doesn't
// close a crack.
pub spec fn is_annealed_from(after: Cell, before: Cell) -> Bool {
  identical(after, Cell { ..before, work: 0, rolled: :neither })
}

// All of its metal is where it was, and is just as worked and as cracked.
pub spec fn differs_only_in_limits(after: Cell, before: Cell) -> Bool {
  identical(after, Cell {
    ..before,
    rows_limit: after.rows_limit,
    columns_limit: after.columns_limit,
  })
}

// Cuts `volume` off the top, and adds it to each layer's shavings. It always leaves a speck of the
// bottom layer, so the sheet never has a hole.
pub fn Cell.cut(edit self, volume: Size, edit shavings: List<Size>) {
  require @layers.size <= shavings.size
  claim is_cut_from(self, old self, volume)
  claim shavings.size == (old shavings).size
  claim every k in 0..shavings.size {
    @amount(k) + shavings[k] == (old self).amount(k) + (old shavings)[k]
  }

  var left = min(volume, @volume - 1)
  @volume -= left
  @crack = max(@crack - left.ceil_div(@area), 0)
  while left >= @layers[@layers.size - 1] {
    invariant left >= 0 and @layers.sum() == @volume + left

    // Each layer that's taken off whole goes straight into its own shavings.
    invariant every k in 0..shavings.size {
      @amount(k) + shavings[k] == (old self).amount(k) + (old shavings)[k]
    }

    surface = @layers.size - 1
    left -= @layers[surface]
    shavings[surface] += @layers[surface]
    @layers.truncate(surface)
    @skin = whole
  }

  surface = @layers.size - 1
  @skin = @skin * (@layers[surface] - left) / @layers[surface]
  @layers[surface] -= left
  shavings[surface] += left
}

// This is the only way in which work is added, or a crack is made.
fn Cell.harden(edit self, strain: Size, axis: Axis) {
  claim @work == min(old @work + strain, most_work)
  claim (@crack > old @crack)
    == (@work > old @work and @work > @limit_along(axis) and old @crack < deepest_crack)
  claim @worked_along == if @work > old @work { axis } else { old @worked_along }
  claim identical(self, Cell {
    ..old self,
    work: @work,
    worked_along: @worked_along,
    crack: @crack,
    cracked_along: @cracked_along,
  })

  claim @crack >= old @crack

  work = min(@work + strain, most_work)
  if work == @work { return }
  excess = work - max(@work, @limit_along(axis))
  if excess > 0 and @crack == 0 { @cracked_along = axis }
  if excess > 0 and @crack < deepest_crack { @crack += excess.ceil_div(work_per_micron) }
  (@work, @worked_along) = (work, axis)
}

// All of a pass's work goes through here, whether it's pressing, pushing or stretching.
fn Cell.harden_in_rollers(edit self, strain: Size, axis: Axis) {
  claim @work == min(old @work + (old self).resentment(axis) * strain, most_work)
  claim is_rolled_from(self, old self, axis)

  if strain == 0 { return }
  @harden(@resentment(axis) * strain, axis)
  @rolled = @rolled.and_along(axis)
}

const deepest_crack = 3000

pub fn Cell.anneal(edit self) {
  claim is_annealed_from(self, old self)

  (@work, @rolled) = (0, :neither)
}

// This is no work, so it makes no crack, even if the cell is left past its new limit.
pub fn Cell.set_limits(edit self, limits: (Work, Work)) {
  claim @limits() == limits and differs_only_in_limits(self, old self)

  (@rows_limit, @columns_limit) = limits
}

// Raises the cell off the bench, as a punch does from behind.
pub fn Cell.bend_to(edit self, lift: Microns, axis: Axis) {
  claim is_bent_from(self, old self, lift, 1) and is_worked_from(self, old self, axis)
  claim @rolled == old @rolled

  strain = @bending_work(lift)
  @lift = lift
  @harden(strain, axis)
}

// Presses it back down, as the rollers do, until it's no higher than `stop` or lies on the bench.
pub fn Cell.press_to(edit self, stop: Length, axis: Axis) {
  claim is_pressed_from(self, old self, stop, axis) and is_rolled_from(self, old self, axis)

  if @top() <= stop { return }
  lift = max(stop - @thickness(), 0)
  strain = @bending_work(lift)
  @lift = lift
  @harden_in_rollers(strain, axis)
}

// Bending a cell by its own thickness works it as much as stretching it by 15%.
pub fn Cell.bending_work(self, lift: Microns) -> Size {
  (lift - @lift).abs() * 150_000 / max(@thickness(), 1)
}

// Draws the cell out along an axis, until it's no thicker than `thickness`.
pub fn Cell.squeeze_to(edit self, thickness: Length, axis: Axis) {
  claim is_squeezed_from(self, old self, thickness, axis) and is_rolled_from(self, old self, axis)

  area = @volume.ceil_div(thickness)
  if area <= @area { return }
  strain = @stretching_work(area)
  @area = area
  match axis {
    :rows => @length = area * first_width / @width
    :columns => @width = area * first_width / @length
  }

  @harden_in_rollers(strain, axis)
}

fn Cell.stretching_work(self, area: Area) -> Int { (area - @area) * 2_000_000 / (area + @area) }

// Pushes metal out of `high` and into `low`, if that's thinner, but never so much that they trade
// places, or that `high` ends thinner than `stop`. Only the layers that both cells have can flow,
// each into its own kind. So the floor of a hollow is lifted from beneath, and the layers that a
// tool has laid bare stay on top.
pub fn push(edit high: Cell, edit low: Cell, stop: Length, axis: Axis) {
  claim every k: Int {
    high.amount(k) + low.amount(k) == (old high).amount(k) + (old low).amount(k)
  }

  claim high.volume <= (old high).volume and lies_as(high, old high) and lies_as(low, old low)
  claim if is_thicker(old high, old low) {
    not is_thicker(low, high)
  } else {
    identical(high, old high) and identical(low, old low)
  }

  claim high.volume >= min((old high).volume, high.area * stop)
  claim high.volume + low.volume == (old high).volume + (old low).volume
  claim if high.volume == (old high).volume {
    identical(high, old high) and identical(low, old low)
  }

  claim is_rolled_from(high, old high, axis) and is_rolled_from(low, old low, axis)

  to_level = (high.volume * low.area - low.volume * high.area) / (high.area + low.area)
  excess = min(to_level, high.volume - high.area * stop)
  if excess <= 0 { return }
  share = min(excess * whole / min(high.volume, low.volume), whole / 2)
  if share == 0 { return }

  var moved = 0
  for k in 0..min(high.layers.size, low.layers.size) {
    amount = min(min(high.layers[k], low.layers[k]) * share / whole, excess - moved)
    high.layers[k] -= amount
    low.layers[k] += amount
    moved += amount
  }

  high.volume -= moved
  low.volume += moved
  high.harden_in_rollers(moved * flow_work / high.volume, axis)
  low.harden_in_rollers(moved * flow_work / low.volume, axis)
}

// Metal that only passes through a cell works it far less than stretching does.
const flow_work = 8000
