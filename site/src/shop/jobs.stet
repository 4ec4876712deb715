// The jobs that take the whole sheet. Each but Turn sweeps along it from left to right.
import shading { mix, noise, saturate, sin, smoothstep, vec2 }
import ../rules/mill { Pass, Stop, bite }
import ../rules/sheet { cell_count, is_cold_worked_from, is_reshaped_from, is_softened_from }
import ./layout { Bounds, Layout }
import ./piece { Piece }

pub table Chore | seconds: F32 {
  roll          | 2.2
  heat          | 1.8
  hammer        | 1.6
  grind         | 2
  polish        | 2
  turn          | 1.6
}

// A sweep starts and ends this many millimeters clear of the sheet.
const run_up: F32 = 10

const quarter_turn: F32 = 1.5707964

type Plan = roll(Pass, start: Layout) | heat | hammer(seed: F32) | grind(level: F32) | polish | turn

// `progress` runs from 0.0 to 1.0, and `x` is where the machine has got to.
pub type Job {
  pub readonly chore: Chore,
  pub readonly progress: F32 = 0,
  pub readonly x: F32,
  plan: Plan,
}
  claim match @plan {
    :roll(_, _) => @chore is :roll
    :heat => @chore is :heat
    :hammer(_) => @chore is :hammer
    :grind(_) => @chore is :grind
    :polish => @chore is :polish
    :turn => @chore is :turn
  }

// `stop` is how far the rollers may close, and `seed` decides where the hammer falls.
pub fn Job.new(chore: Chore, piece: Piece, stop: Stop, seed: F32 = 0) -> Job {
  plan: Plan = match chore {
    :roll => :roll(Pass(piece.sheet, stop), piece.layout)
    :heat => :heat
    :hammer => :hammer(seed)
    :grind => :grind(grinding_level(piece))
    :polish => :polish
    :turn => :turn
  }

  Job { chore, plan, x: piece.layout.bounds().left - run_up }
}

pub fn Job.is_done(self) -> Bool { @progress >= 1 }

pub fn Job.pass(self) -> Pass? {
  if @plan is :roll(pass, _) { pass } else { none }
}

// How far the sheet has swung round from the way that it lies, in radians. It only lies another way
// once the turn is done.
pub fn Job.swing(self) -> F32 {
  if @chore is :turn { quarter_turn * smoothstep(0, 1, @progress) } else { 0 }
}

pub fn Job.step(edit self, edit piece: Piece, seconds: F32) {
  // Only heating softens the metal, and only grinding makes shavings.
  claim match old @chore {
    :roll | :hammer => is_reshaped_from(piece.sheet, (old piece).sheet)
    :heat => is_softened_from(piece.sheet, (old piece).sheet)
    :grind => is_cold_worked_from(piece.sheet, (old piece).sheet)
    :polish => identical(piece.sheet, (old piece).sheet)
    :turn => if @is_done() { piece.is_turned_from(old piece) } else { identical(piece, old piece) }
  }

  from = @x
  @progress = saturate(@progress + seconds / @chore.seconds)
  Bounds { left, right, .. } = piece.layout.bounds()
  @x = mix(left - run_up, right + run_up, @progress)
  match edit @plan {
    :roll(pass, start) => @x = roll(edit piece, edit pass, start, @progress)
    :heat => heat(edit piece, from, @x)
    :hammer(seed) => hammer(edit piece, from, @x, seed)
    :grind(level) => grind(edit piece, from, @x, level)
    :polish => polish(edit piece, from, @x)
    :turn => if @is_done() { piece.turn() }
  }

  if @is_done() and @chore is not :turn { piece.measure() }
}

// Returns where the rollers are, which is over the middle of their bite.
fn roll(edit piece: Piece, edit pass: Pass, start: Layout, progress: F32) -> F32 {
  due = mix(F32(-bite), F32(piece.sheet.lie.rank_count()), progress)
  while F32(pass.leaving) < due { piece.roll(edit pass) }
  piece.measure_since(start)
  piece.layout.x_of_rank(due + F32(bite) / 2)
}

fn heat(edit piece: Piece, from: F32, to: F32) {
  for at in piece.layout.cells_between(from, to + run_up) {
    piece.warm(at, 1 - (piece.layout.place_of(at).x - to) / run_up)
  }
}

// Raises winding ridges from behind. They follow the contours of some noise, which is warped so
// that they curl like a burl.
fn hammer(edit piece: Piece, from: F32, to: F32, seed: F32) {
  for at in piece.layout.cells_between(from, to + run_up) {
    place = piece.layout.place_of(at) * 0.05 + seed
    warp = vec2(noise(place * 1.7 + 17), noise(place * 1.7 + 43))
    ridge = sin(7 * noise(place + warp * 0.7) + place.y * 5) / 2 + 0.5
    height = mix(0.2, 0.55, noise(place * 2.6 - warp)) * ridge * piece.thickness
    piece.raise(at, height * smoothstep(to + run_up, to, piece.layout.place_of(at).x))
  }
}

fn grind(edit piece: Piece, from: F32, to: F32, level: F32) {
  for at in piece.layout.cells_between(from, to) { piece.carve(at, piece.top_at(at) - level) }
}

fn polish(edit piece: Piece, from: F32, to: F32) {
  for at in piece.layout.cells_between(from, to) { piece.polish(at) }
}

// The belt takes off every bump and a little more. It reaches into shallow dents, but doesn't chase
// the bottom of a hole.
fn grinding_level(piece: Piece) -> F32 {
  tops = List
    .filled_by(cell_count, at => piece.top_at(at))
    .sorted_by(top => (top * 1000).to_int_clamped())
  (low, usual) = (tops[cell_count / 20], tops[cell_count / 5])
  max(low, usual - 0.04 * piece.thickness) - 0.015 * piece.thickness
}
