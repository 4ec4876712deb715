// One cell of the sheet: a narrow pillar of metal that remembers its layers.
//
// Everything is a whole number, so nothing is lost to rounding. Lengths and heights are in microns.
// All cells are equally wide, so a volume is just a length times a height.
import ./metals { Work, most_work }

pub type Microns = Int where 0 <= it <= 1_000_000
pub type Length = Int where 1 <= it <= 1_000_000
pub type Volume = Int where 1 <= it <= 1_000_000_000

// Shares are counted in parts of this.
pub const whole = 16_384
pub type Share = Int where 0 <= it <= whole

// Each this much work past the limit deepens a crack by a micron.
const work_per_micron = 400

// `layers[k]` is how much of the stack's layer k is here, counting from the bottom. Layers are only
// ever taken off the end, so they can't change order, and the last is the one that shows.
// - `skin` is the share of that last layer that hasn't been cut away.
// - `lift` is how far a punch has raised the underside off the bench.
// - `work` is all the work since the last heating, and `crack` is a depth from the surface.
pub type Cell {
  pub readonly layers: List<Volume>,
  pub readonly volume: Volume,
  pub readonly length: Length,
  pub readonly limit: Work,
  pub readonly skin: Share = whole,
  pub readonly lift: Microns = 0,
  pub readonly work: Work = 0,
  pub readonly crack: Microns = 0,
}
  claim @layers.size >= 1 and @volume == @layers.sum()

pub fn Cell.new(layer_count: Int, layer_volume: Volume, length: Length, limit: Work) -> Cell {
  require layer_count >= 1
  claim result.layers == List.filled(layer_count, layer_volume)
  claim result.limit == limit and result.work == 0 and result.crack == 0
  claim result.length == length and result.lift == 0

  Cell {
    layers: List.filled(layer_count, layer_volume),
    volume: layer_count * layer_volume,
    length,
    limit,
  }
}

// How much of one of the stack's layers is here.
pub fn Cell.amount(self, layer: Int) -> Int { @layers.get(layer) else 0 }

pub fn Cell.thickness(self) -> Int { @volume / @length }

// The height of the surface above the bench.
pub fn Cell.top(self) -> Int { @lift + @thickness() }

pub spec fn is_thicker(a: Cell, b: Cell) -> Bool { a.volume * b.length > b.volume * a.length }

// What working a cell may do to it. It keeps the same layers and gets no softer. A crack only
// begins or deepens if the work since the last heating is past the limit, and any more work that
// ends past the limit leaves one.
pub spec fn is_worked_from(after: Cell, before: Cell) -> Bool {
  after.layers.size == before.layers.size
    and after.limit == before.limit
    and after.work >= before.work
    and after.length >= before.length
    and after.skin == before.skin
    and (after.crack == before.crack or after.crack > before.crack and after.work > after.limit)
    and (after.crack > 0 or after.work == before.work or after.work <= after.limit)
}

// Bending moves no metal in or out, and all of it counts as work.
pub spec fn is_bent_from(after: Cell, before: Cell, lift: Microns) -> Bool {
  after.lift == lift
    and (after.layers, after.length) == (before.layers, before.length)
    and after.work == min(before.work + before.bending_work(lift), most_work)
}

// A cell that already fits is left alone. Any other is drawn out just far enough, and gets harder.
pub spec fn is_squeezed_from(after: Cell, before: Cell, thickness: Length) -> Bool {
  if before.volume <= before.length * thickness { return identical(after, before) }
  (after.length - 1) * thickness < after.volume <= after.length * thickness
    and (after.layers, after.lift) == (before.layers, before.lift)
    and after.work >= min(before.work + 1, most_work)
}

// The cell covers as much of the bench as it did, and is as far off it.
pub spec fn lies_as(after: Cell, before: Cell) -> Bool {
  (after.length, after.lift) == (before.length, before.lift)
}

// What cutting `volume` off a cell does to it. Every layer under the new surface is as it was, the
// metal is just as hard, and a crack only loses the depth that was cut away.
pub spec fn is_cut_from(after: Cell, before: Cell, volume: Size) -> Bool {
  surface = after.layers.size - 1
  depth = (before.volume - after.volume).ceil_div(before.length)
  after.volume == max(before.volume - volume, 1)
    and surface < before.layers.size
    and (every k in 0..surface { after.layers[k] == before.layers[k] })
    and after.layers[surface] <= before.layers[surface]
    and (after.work, after.limit) == (before.work, before.limit)
    and lies_as(after, before)
    and after.crack == max(before.crack - depth, 0)
}

// Heating makes the metal soft again, and that's all. It doesn't close a crack.
pub spec fn is_annealed_from(after: Cell, before: Cell) -> Bool {
  identical(after, Cell { ..before, work: 0 })
}

// Cuts `volume` off the top, and adds it to each layer's shavings. It always leaves a speck of the
// bottom layer, so the sheet never has a hole.
pub fn Cell.cut(edit self, volume: Size, edit shavings: List<Size>) {
  require @layers.size <= shavings.size
  claim is_cut_from(self, old self, volume)
  claim shavings.size == (old shavings).size
  claim every k in 0..shavings.size {
    @amount(k) + shavings[k] == (old self).amount(k) + (old shavings)[k]
  }

  var left = min(volume, @volume - 1)
  @volume -= left
  @crack = max(@crack - left.ceil_div(@length), 0)
  while left >= @layers[@layers.size - 1] {
    invariant left >= 0 and @layers.sum() == @volume + left

    // Each layer that's taken off whole goes straight into its own shavings.
    invariant every k in 0..shavings.size {
      @amount(k) + shavings[k] == (old self).amount(k) + (old shavings)[k]
    }

    surface = @layers.size - 1
    left -= @layers[surface]
    shavings[surface] += @layers[surface]
    @layers.truncate(surface)
    @skin = whole
  }

  surface = @layers.size - 1
  @skin = @skin * (@layers[surface] - left) / @layers[surface]
  @layers[surface] -= left
  shavings[surface] += left
}

// This is the only way in which work is added, or a crack is made.
fn Cell.harden(edit self, strain: Size) {
  claim @work == min(old @work + strain, most_work)
  claim (@crack > old @crack)
    == (@work > old @work and @work > @limit and old @crack < deepest_crack)
  claim identical(self, Cell { ..old self, work: @work, crack: @crack }) and @crack >= old @crack

  work = min(@work + strain, most_work)
  excess = work - max(@work, @limit)
  if excess > 0 and @crack < deepest_crack { @crack += excess.ceil_div(work_per_micron) }
  @work = work
}

const deepest_crack = 3000

pub fn Cell.anneal(edit self) {
  claim is_annealed_from(self, old self)

  @work = 0
}

// Raises the cell off the bench, as a punch does from behind, or presses it back down.
pub fn Cell.bend_to(edit self, lift: Microns) {
  claim is_bent_from(self, old self, lift) and is_worked_from(self, old self)

  strain = @bending_work(lift)
  @lift = lift
  @harden(strain)
}

// Bending a cell by its own thickness works it as much as stretching it by 15%.
pub fn Cell.bending_work(self, lift: Microns) -> Size {
  (lift - @lift).abs() * 150_000 / max(@thickness(), 1)
}

// Lengthens the cell until it's no thicker than `thickness`.
pub fn Cell.squeeze_to(edit self, thickness: Length) {
  claim is_squeezed_from(self, old self, thickness) and is_worked_from(self, old self)

  length = @volume.ceil_div(thickness)
  if length <= @length { return }
  strain = (length - @length) * 2_000_000 / (length + @length)
  @length = length
  @harden(strain)
}

// Pushes metal out of `high` and into `low`, if that's thinner, but never so much that they trade
// places. Only the layers that both cells have can flow, each into its own kind. So the floor of a
// hollow is lifted from beneath, and the layers that a tool has laid bare stay on top.
pub fn push(edit high: Cell, edit low: Cell) {
  claim every k: Int {
    high.amount(k) + low.amount(k) == (old high).amount(k) + (old low).amount(k)
  }

  claim high.volume <= (old high).volume and lies_as(high, old high) and lies_as(low, old low)
  claim if is_thicker(old high, old low) {
    not is_thicker(low, high)
  } else {
    identical(high, old high) and identical(low, old low)
  }

  claim is_worked_from(high, old high) and is_worked_from(low, old low)

  excess = (high.volume * low.length - low.volume * high.length) / (high.length + low.length)
  if excess <= 0 { return }
  share = min(excess * whole / min(high.volume, low.volume), whole / 2)
  if share == 0 { return }

  var moved = 0
  for k in 0..min(high.layers.size, low.layers.size) {
    amount = min(min(high.layers[k], low.layers[k]) * share / whole, excess - moved)
    high.layers[k] -= amount
    low.layers[k] += amount
    moved += amount
  }

  high.volume -= moved
  low.volume += moved
  high.harden(moved * flow_work / high.volume)
  low.harden(moved * flow_work / low.volume)
}

// Metal that only passes through a cell works it far less than stretching does.
const flow_work = 8000
