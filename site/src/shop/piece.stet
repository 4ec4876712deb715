// The piece on the bench: the sheet, where it lies, and how its surface looks.
import ../rules/metals { Stack }
import ../rules/mill { Pass }
import ../rules/sheet {
  Index, Sheet, cell_count, column_count, differs_only_at, follows, has_pattern_of, index_of,
  is_reshaped_from, is_softened_from, is_turned_from, stays_hard,
}
import ./layout { Layout, millimeters }

// No tool cuts a cell thinner than this many microns.
const thinnest = 300

// Metal is soft again once it's this hot.
const annealing_heat: F32 = 0.7

// Each of these runs from 0.0 to 1.0. Heat leaves tarnish, which cutting or polishing takes off.
pub data Finish { heat: F32 = 0, tarnish: F32 = 0, polish: F32 = 0 }

// `thickness` is the mean, in millimeters, as of the last `measure`. `changes` goes up whenever
// work does something that will outlast the glow.
pub type Piece {
  pub readonly sheet: Sheet,
  pub readonly layout: Layout,
  pub readonly thickness: F32,
  pub readonly finishes: List<Finish> = List.filled(cell_count, Finish {}),
  pub readonly is_warm: Bool = false,
  pub readonly changes: Int = 0,
}
  claim @finishes.size == cell_count and @layout.lie == @sheet.lie
  claim every method except [change_metals] { follows(@sheet, old @sheet) }
  // No change to the sheet goes uncounted, or Undo would have no step for it.
  claim every method {
    @changes > old @changes or (@changes == old @changes and identical(@sheet, old @sheet))
  }
  // The sheet stays hard until it's heated.
  claim every method except [warm] { stays_hard(@sheet, old @sheet) }
  // Work never makes it red hot, or the faintest flame would then soften it.
  claim every method except [warm, cool] {
    every at in 0..cell_count {
      if @finishes[at].heat >= annealing_heat { (old @finishes)[at].heat >= annealing_heat }
    }
  }

pub fn Piece.new(stack: Stack) -> Piece {
  claim identical(result.sheet, Sheet(stack))

  sheet = Sheet(stack)
  Piece { layout: Layout.of(sheet), thickness: millimeters(sheet.mean_thickness()), sheet }
}

// This goes through every cell, so it's called once after a frame's changes and not after each.
pub fn Piece.measure(edit self) {
  claim identical(@sheet, old @sheet)

  @layout.draw_out(@sheet)
  @thickness = millimeters(@sheet.mean_thickness())
}

// A pass is laid out from where it started, so that it ends the same wherever the frames fall.
pub fn Piece.measure_since(edit self, start: Layout) {
  require start.lie == @sheet.lie
  claim identical(@sheet, old @sheet)

  @layout = copy start
  @measure()
}

// It lies a quarter turn further round, and every cell, place and finish is as it was.
pub spec fn Piece.is_turned_from(self, before: Piece) -> Bool {
  is_turned_from(@sheet, before.sheet)
    and @layout.is_turned_from(before.layout)
    and identical(self, Piece { ..before, sheet: @sheet, layout: @layout, changes: @changes })
}

pub fn Piece.turn(edit self) {
  claim @is_turned_from(old self)

  @sheet.turn()
  @layout.turn()
  @changes += 1
}

// Only its metals may differ. Every layer, place and finish is as it was.
pub spec fn Piece.has_pattern_of(self, before: Piece) -> Bool {
  has_pattern_of(@sheet, before.sheet)
    and identical(self, Piece { ..before, sheet: @sheet, changes: @changes })
}

pub fn Piece.change_metals(edit self, stack: Stack) {
  require stack.size == @sheet.stack.size
  claim @sheet.stack == stack and @has_pattern_of(old self)

  @sheet.change_metals(stack)
  @changes += 1
}

// Whether the two would be the same once they had cooled.
pub fn Piece.is_like(self, other: Piece) -> Bool {
  @sheet == other.sheet and @finishes.map(cooled) == other.finishes.map(cooled)
}

fn cooled(finish: Finish) -> Finish { Finish { ..finish, heat: 0 } }

// The height of a cell's surface above the bench, and its thickness, in millimeters.
pub fn Piece.top_at(self, at: Index) -> F32 {
  millimeters(@sheet.cells[at].lift) + @thickness_at(at)
}

pub fn Piece.thickness_at(self, at: Index) -> F32 {
  F32(@sheet.cells[at].volume) / F32(@sheet.cells[at].area) / 1000
}

// Cuts `depth` millimeters off a cell, which leaves bare metal.
pub fn Piece.carve(edit self, at: Index, depth: F32) {
  spec before = (old @sheet).cells[at]

  claim differs_only_at(@sheet, old @sheet, at) and @sheet.cells[at].work == before.work
  claim @sheet.cells[at].thickness() >= min(before.thickness(), thinnest)

  (volume, area) = (@sheet.cells[at].volume, @sheet.cells[at].area)
  taken = min((depth * 1000 * F32(area)).to_int_clamped(0, volume), volume - thinnest * area)
  if taken <= 0 { return }
  @sheet.cut(at, taken)
  @changes += 1
  kept = max(1 - depth * 40, 0)
  @finishes[at].tarnish *= kept
  @finishes[at].polish *= kept
}

// Raises a cell from behind, unless it's already that far off the bench.
pub fn Piece.raise(edit self, at: Index, height: F32) {
  claim is_reshaped_from(@sheet, old @sheet) and differs_only_at(@sheet, old @sheet, at)
  claim @sheet.cells[at].lift >= (old @sheet).cells[at].lift

  lift = (height * 1000).to_int_clamped(0, 10_000)
  if lift <= @sheet.cells[at].lift { return }
  @sheet.bend(at, lift)
  @changes += 1
}

// Takes a pass on by one rank. What the rollers have touched comes out dull, and with some of its
// tarnish flaked off.
pub fn Piece.roll(edit self, edit pass: Pass) {
  claim is_reshaped_from(@sheet, old @sheet)

  (rank, lie) = (pass.leaving, @sheet.lie)
  pass.step(edit @sheet)
  @changes += 1
  if not (0 <= rank < lie.rank_count()) { return }
  for lane in 0..lie.lane_count() {
    at = lie.cell_at(rank, lane)
    if not pass.touched[at] { continue }
    edit finish = @finishes[at]
    (finish.tarnish, finish.polish) = (finish.tarnish * 0.4, 0)
  }
}

pub fn Piece.polish(edit self, at: Index) {
  claim identical(@sheet, old @sheet)

  if cooled(@finishes[at]) != Finish { polish: 1 } { @changes += 1 }
  @finishes[at] = Finish { polish: 1 }
}

// Heats a cell, unless it's already that hot.
pub fn Piece.warm(edit self, at: Index, heat: F32) {
  claim is_softened_from(@sheet, old @sheet) and differs_only_at(@sheet, old @sheet, at)
  claim if heat >= annealing_heat { @sheet.cells[at].work == 0 }
  claim if heat < annealing_heat and (old @finishes)[at].heat < annealing_heat {
    identical(@sheet, old @sheet)
  }

  was = cooled(@finishes[at])
  edit finish = @finishes[at]
  finish.heat = heat.clamp(finish.heat, 1)
  finish.tarnish = max(finish.tarnish, finish.heat)
  finish.polish = min(finish.polish, 1 - finish.heat)
  is_softened = finish.heat >= annealing_heat and @sheet.cells[at].work > 0
  if is_softened or cooled(finish) != was { @changes += 1 }
  if is_softened { @sheet.anneal(at) }
  @is_warm = true
}

pub fn Piece.cool(edit self, seconds: F32) {
  claim identical(@sheet, old @sheet)

  if not @is_warm { return }
  for edit finish in @finishes { finish.heat = max(finish.heat - seconds * 0.4, 0) }
  @is_warm = @finishes.any(finish => finish.heat > 0)
}
