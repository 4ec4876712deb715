// The sheet and its shavings. Other modules can only change a Sheet through the eight methods at
// the end, so the rules here hold whatever the tools and the rollers do.
import ./axis { Axis }
import ./cell {
  Cell, Length, Microns, Volume, differs_only_in_limits, first_width, is_annealed_from,
  is_rolled_from, is_bent_from, is_cut_from, is_pressed_from, is_squeezed_from, is_thicker,
  is_worked_from, lies_as, push,
}
import ./lie { Lie, turned }
import ./metals { Metal, Stack, Work, limit_of }

// Cells start out short, because they stretch along with the sheet. A new billet is square.
pub const column_count = 224
pub const row_count = 112
pub const cell_count = column_count * row_count
pub const first_length = 250
pub const first_thickness = 7000

// The volume of a cubic millimeter, in the cells' units.
pub const cubic_millimeter = 1_000_000_000 / first_width

pub type Index = Int where 0 <= it < cell_count

// Cells are kept column by column, however the sheet lies.
pub fn index_of(column: Int, row: Int) -> Index { column * row_count + row }

// `shavings[k]` is all that has been cut from the stack's layer k.
pub type Sheet {
  pub readonly stack: Stack,
  pub readonly cells: List<Cell>,
  pub readonly shavings: List<Size>,
  pub readonly lie: Lie = :unturned,
}
  claim @cells.size == cell_count and @shavings.size == @stack.size
  // Every layer is accounted for, so no metal is made, lost or moved into another layer.
  claim every k in 0..@stack.size {
    @cells.sum(cell => cell.amount(k)) + @shavings[k] == cell_count * layer_volume(@stack)
  }
  // No cell has a layer that the stack doesn't, or cracks sooner than the stack's metals would.
  claim every cell in @cells {
    cell.layers.size <= @stack.size and min(cell.rows_limit, cell.columns_limit) >= limit_of(@stack)
  }
  // Along the back and the front, however it lies, it's just as brittle as its most brittle metal.
  claim every at, cell in @cells {
    every lie: Lie {
      if lie.lane_of(at) == 0 or lie.lane_of(at) == lie.lane_count() - 1 {
        cell.limit_along(lie.axis) == limit_of(@stack)
      }
    }
  }
  // These cover any method that's added later, too.
  claim every method except [change_metals] { follows(self, old self) }
  claim every method except [anneal] { stays_hard(self, old self) }
  claim every method except [turn] { @lie == old @lie }

// How much each cell of a new billet has of each layer.
fn layer_volume(stack: Stack) -> Volume {
  // Together the layers are within a micron of the billet's thickness.
  claim first_length * (first_thickness - 1) < result * stack.size <= first_length * first_thickness

  first_length * first_thickness / stack.size
}

pub fn Sheet.new(stack: Stack) -> Sheet {
  claim result.stack == stack and result.shavings.all(volume => volume == 0)
  claim every cell in result.cells { cell.work == 0 and cell.crack == 0 }

  // It's flat, and every cell has an equal share of every layer.
  claim every cell in result.cells {
    cell.layers == List.filled(stack.size, layer_volume(stack))
      and (cell.length, cell.width) == (first_length, first_width)
      and cell.lift == 0
  }

  claim every at, cell in result.cells { cell.limits() == limits_at(at, limit_of(stack)) }

  (volume, limit) = (layer_volume(stack), limit_of(stack))
  var billet = List<Cell>()
  for at in 0..cell_count {
    billet.push(Cell(stack.size, volume, first_length, limits_at(at, limit)))
  }

  Sheet { stack, cells: billet, shavings: List.filled(stack.size, 0) }
}

// A cell's limits along its row and its column, in a stack whose own is `limit`.
fn limits_at(at: Index, limit: Work) -> (Work, Work) {
  (limit + support(at, :rows, first_width), limit + support(at, :columns, first_length))
}

// Metal that's held on both sides takes more work, so cracks start at the edges and spread inward.
// A new billet's strands along this axis are `spacing` microns apart.
fn support(at: Index, axis: Axis, spacing: Int) -> Size {
  strand = axis.strand_of(at)
  min(strand, axis.strand_count - 1 - strand) * spacing * 18
}

// In microns. A cell counts for as much as it covers.
pub fn Sheet.mean_thickness(self) -> Int {
  @cells.sum(cell => cell.volume) / @cells.sum(cell => cell.area)
}

// ## Where each metal is

pub data Account { at_start: Int, in_sheet: Int, in_shavings: Int }

pub spec fn Account.is_balanced(self) -> Bool {
  @in_sheet >= 0 and @in_shavings >= 0 and @in_sheet + @in_shavings == @at_start
}

// This has no need to look through the cells, since it's proved to match what they hold.
pub fn Sheet.account(self, metal: Metal) -> Account {
  spec layers = range_list(0, @stack.size).filter(k => @stack[k] == metal)

  claim result.at_start == layers.size * cell_count * layer_volume(@stack)
  claim result.in_sheet == layers.sum(k => @cells.sum(cell => cell.amount(k)))
  claim result.in_shavings == layers.sum(k => @shavings[k])
  claim result.is_balanced()

  var at_start = 0, in_shavings = 0
  for layer in 0..@stack.size {
    spec done = range_list(0, layer).filter(k => @stack[k] == metal)

    invariant at_start == done.size * cell_count * layer_volume(@stack)
    invariant in_shavings == done.sum(k => @shavings[k])
    invariant at_start - in_shavings == done.sum(k => @cells.sum(cell => cell.amount(k)))

    if @stack[layer] == metal {
      at_start += cell_count * layer_volume(@stack)
      in_shavings += @shavings[layer]
    }
  }

  Account { at_start, in_sheet: at_start - in_shavings, in_shavings }
}

// ## Changing it

// The rules that all work keeps. A cell never gains a layer, and it only gets a new or a deeper
// crack if it has had more work since its last heating than its limit as the sheet lay.
pub spec fn follows(after: Sheet, before: Sheet) -> Bool {
  after.stack == before.stack and every at in 0..cell_count {
    after.cells[at].layers.size <= before.cells[at].layers.size
      and after.cells[at].limits() == before.cells[at].limits()
      and (after.cells[at].crack <= before.cells[at].crack
        or after.cells[at].work
          > after.cells[at].limit_along(before.lie.axis)
          >= limit_of(after.stack))
  }
}

// Any amount of work at all. It's the same stack, and no cell has gained a layer.
pub spec fn is_made_from(after: Sheet, before: Sheet) -> Bool {
  after.stack == before.stack and every at in 0..cell_count {
    after.cells[at].layers.size <= before.cells[at].layers.size
      and after.cells[at].limits() == before.cells[at].limits()
  }
}

// No cell has been softened.
pub spec fn stays_hard(after: Sheet, before: Sheet) -> Bool {
  every at in 0..cell_count { after.cells[at].work >= before.cells[at].work }
}

// Any number of changes with no heating among them, of which the last may be a turn.
pub spec fn is_unheated_from(after: Sheet, before: Sheet) -> Bool {
  follows(after, before) and stays_hard(after, before)
}

// Any number of changes, with no heating or turning among them.
pub spec fn is_cold_worked_from(after: Sheet, before: Sheet) -> Bool {
  is_unheated_from(after, before) and after.lie == before.lie
}

// A change of shape alone, which makes no shavings, and leaves every cell with the layers it had.
pub spec fn is_reshaped_from(after: Sheet, before: Sheet) -> Bool {
  after.stack == before.stack
    and (after.shavings, after.lie) == (before.shavings, before.lie)
    and every at in 0..cell_count {
      is_worked_from(after.cells[at], before.cells[at], before.lie.axis)
    }
}

// All that a flame may do, which is to anneal some of the cells.
pub spec fn is_softened_from(after: Sheet, before: Sheet) -> Bool {
  (after.stack, after.shavings, after.lie) == (before.stack, before.shavings, before.lie)
    and every at in 0..cell_count {
      identical(after.cells[at], before.cells[at])
        or is_annealed_from(after.cells[at], before.cells[at])
    }
}

// It lies a quarter turn further round, and nothing else about it has changed.
pub spec fn is_turned_from(after: Sheet, before: Sheet) -> Bool {
  identical(after, Sheet { ..before, lie: turned(before.lie) })
}

// It may be of other metals, but every layer is where it was, in the sheet and in the shavings.
pub spec fn has_pattern_of(after: Sheet, before: Sheet) -> Bool {
  (after.stack.size, after.shavings, after.lie) == (before.stack.size, before.shavings, before.lie)
    and every at in 0..cell_count { differs_only_in_limits(after.cells[at], before.cells[at]) }
}

pub spec fn differs_only_at(after: Sheet, before: Sheet, at: Index) -> Bool {
  every other in 0..cell_count {
    other == at or identical(after.cells[other], before.cells[other])
  }
}

pub fn Sheet.cut(edit self, at: Index, volume: Size) {
  claim is_cut_from(@cells[at], (old @cells)[at], volume) and differs_only_at(self, old self, at)

  @cells[at].cut(volume, edit @shavings)
}

pub fn Sheet.anneal(edit self, at: Index) {
  claim is_annealed_from(@cells[at], (old @cells)[at]) and differs_only_at(self, old self, at)
  claim @shavings == old @shavings

  @cells[at].anneal()
}

pub fn Sheet.bend(edit self, at: Index, lift: Microns) {
  claim is_bent_from(@cells[at], (old @cells)[at], lift, 1) and differs_only_at(self, old self, at)
  claim is_reshaped_from(self, old self) and @cells[at].rolled == (old @cells)[at].rolled

  @cells[at].bend_to(lift, @lie.axis)
}

pub fn Sheet.press(edit self, at: Index, stop: Length) {
  claim is_pressed_from(@cells[at], (old @cells)[at], stop, @lie.axis)
  claim is_rolled_from(@cells[at], (old @cells)[at], @lie.axis)
  claim is_reshaped_from(self, old self) and differs_only_at(self, old self, at)

  @cells[at].press_to(stop, @lie.axis)
}

pub fn Sheet.squeeze(edit self, at: Index, thickness: Length) {
  claim is_squeezed_from(@cells[at], (old @cells)[at], thickness, @lie.axis)
  claim is_rolled_from(@cells[at], (old @cells)[at], @lie.axis)
  claim is_reshaped_from(self, old self) and differs_only_at(self, old self, at)

  @cells[at].squeeze_to(thickness, @lie.axis)
}

// Pushes metal from the thicker of two cells into the thinner, but only what it has over `stop`.
pub fn Sheet.level(edit self, a: Index, b: Index, stop: Length) {
  require a != b
  claim is_reshaped_from(self, old self)
  claim is_rolled_from(@cells[a], (old @cells)[a], @lie.axis)
  claim is_rolled_from(@cells[b], (old @cells)[b], @lie.axis)
  claim lies_as(@cells[a], (old @cells)[a]) and lies_as(@cells[b], (old @cells)[b])
  claim every other in 0..cell_count {
    other == a or other == b or identical(@cells[other], (old @cells)[other])
  }

  // Nothing flows uphill, and the two never trade places.
  claim if @cells[a].volume > (old @cells)[a].volume {
    is_thicker((old @cells)[b], (old @cells)[a]) and not is_thicker(@cells[a], @cells[b])
  }

  claim if @cells[b].volume > (old @cells)[b].volume {
    is_thicker((old @cells)[a], (old @cells)[b]) and not is_thicker(@cells[b], @cells[a])
  }

  // Neither gives up any metal that's under the stop, and both are left alone if none flows.
  claim every at in [a, b] {
    @cells[at].volume >= min((old @cells)[at].volume, @cells[at].area * stop)
  }

  claim every at in [a, b] {
    @cells[at].volume != (old @cells)[at].volume or identical(@cells[at], (old @cells)[at])
  }

  axis = @lie.axis
  @cells.edit_two(a, b, (edit one, edit other) => {
    if one.volume * other.area > other.volume * one.area {
      push(edit one, edit other, stop, axis)
    } else {
      push(edit other, edit one, stop, axis)
    }
  })
}

pub fn Sheet.turn(edit self) {
  claim is_turned_from(self, old self)

  @lie = turned(@lie)
}

// Makes each layer of the metal that `stack` has in its place.
pub fn Sheet.change_metals(edit self, stack: Stack) {
  require stack.size == @stack.size
  claim @stack == stack and has_pattern_of(self, old self)

  // It's as brittle as if it had been of those metals from the start.
  claim every at, cell in @cells { cell.limits() == Sheet(stack).cells[at].limits() }

  limit = limit_of(stack)
  for at in 0..cell_count { @cells[at].set_limits(limits_at(at, limit)) }
  @stack = stack
}

pub proof fn four_turns_change_nothing(first: Sheet, a: Sheet, b: Sheet, c: Sheet, last: Sheet) {
  require is_turned_from(a, first) and is_turned_from(b, a)
  require is_turned_from(c, b) and is_turned_from(last, c)
  claim identical(last, first)
}
