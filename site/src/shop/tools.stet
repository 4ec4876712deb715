// The hand tools. Depths are shares of the sheet's thickness, so a tool shows as many layers in a
// thin sheet as it does in a new billet.
import shading { Vec2, cos, mix, noise, saturate, smoothstep, sqrt }
import ../rules/sheet { Index, cell_count, is_cold_worked_from, is_reshaped_from, is_softened_from }
import ./piece { Piece }

pub type Tool = drill | gouge | punch | star | wheel | torch | section

// How far the drill goes in, and how long that takes.
const drill_depth: F32 = 0.6
const drill_seconds: F32 = 0.6

const punch_height: F32 = 0.45
const punch_seconds: F32 = 0.12

// A tap does as much as a press that lasts this long.
const shortest_press: F32 = 0.4

// How far from the hand a tool of a given size has any effect.
pub fn reach_of(tool: Tool, radius: F32) -> F32 {
  match tool {
    :wheel => 2 * radius
    :torch => 2 * radius + 6
    else => radius
  }
}

// One press of a tool. `reached[at]` is the share of that cell's thickness that this press has cut
// away, so going over the same place again doesn't dig any deeper.
pub type Stroke {
  pub readonly tool: Tool,
  pub readonly radius: F32,
  pub readonly start: Vec2,
  pub readonly place: Vec2,
  pub readonly number: Int,
  age: F32 = 0,
  traveled: F32 = 0,
  reached: List<F32> = List.filled(cell_count, 0),
}
  claim every method { @tool == old @tool }

pub fn Stroke.new(tool: Tool, radius: F32, place: Vec2, number: Int = 0) -> Stroke {
  Stroke { tool, radius, start: place, place, number }
}

// How long a tap of this tool lasts.
fn Stroke.least_age(self) -> F32 {
  match @tool {
    :drill | :wheel | :torch => shortest_press
    :punch | :star => punch_seconds
    :gouge | :section => 0
  }
}

pub fn Stroke.can_end(self) -> Bool { @age >= @least_age() }

// A stroke that's been let go only makes up the time of a tap, wherever the frames fall.
pub fn Stroke.run_on(edit self, edit piece: Piece, seconds: F32) {
  @step(edit piece, @place, (@least_age() - @age).clamp(0, seconds))
}

// Works the piece for a moment, in which the hand moves to `target`.
pub fn Stroke.step(edit self, edit piece: Piece, target: Vec2, seconds: F32) {
  // Only the torch softens the metal, and only a tool that cuts makes shavings.
  claim match @tool {
    :drill | :gouge | :wheel => is_cold_worked_from(piece.sheet, (old piece).sheet)
    :punch | :star => is_reshaped_from(piece.sheet, (old piece).sheet)
    :torch => is_softened_from(piece.sheet, (old piece).sheet)
    :section => identical(piece, old piece)
  }

  from = @place
  @follow(target)
  @age += seconds
  match @tool {
    :drill => @drill(edit piece)
    :gouge => @gouge(edit piece, from)
    :punch | :star => @punch(edit piece)
    :wheel => @grind(edit piece, seconds)
    :torch => @heat(edit piece, seconds)
    :section => {}
  }
}

// A drill or a punch stays in its mark. Dragging one well away starts another mark.
fn Stroke.follow(edit self, target: Vec2) {
  distance = (target - @place).length()
  if @tool is not :drill | :punch | :star {
    (@place, @traveled) = (target, @traveled + distance)
  } else if distance > 2 * @radius and @can_end() {
    (@place, @age) = (target, 0)
  }
}

fn Stroke.drill(edit self, edit piece: Piece) {
  sunk = saturate(@age / drill_seconds)
  for at in piece.layout.cells_near(@place, @radius) {
    distance = (piece.layout.place_of(at) - @place).length()
    @cut_to(edit piece, at, drill_depth * (sunk - rounded_cone(distance / @radius)))
  }
}

// A gouge bites in gradually, and wavers as a hand does. A wider one goes deeper.
fn Stroke.gouge(edit self, edit piece: Piece, from: Vec2) {
  depth = min(0.25 + 0.06 * @radius, drill_depth)
  reach = (@place - from).length() / 2 + @radius
  for at in piece.layout.cells_near(from.mix(@place, 0.5), reach) {
    place = piece.layout.place_of(at)
    nearest = nearest_between(from, @place, place)
    bitten = smoothstep(-@radius, 2 * @radius, @traveled - (@place - nearest).length())
    sunk = bitten * mix(0.75, 1, noise(nearest * 0.16))
    @cut_to(edit piece, at, depth * (sunk - rounded_cone((place - nearest).length() / @radius)))
  }
}

fn Stroke.cut_to(edit self, edit piece: Piece, at: Index, share: F32) {
  before = @reached[at]
  if share <= before { return }
  piece.carve(at, piece.thickness_at(at) * (share - before) / (1 - before))
  @reached[at] = share
}

// A punch strikes from behind, and shows nothing until the bump has been ground off.
fn Stroke.punch(self, edit piece: Piece) {
  height = punch_height * piece.thickness * saturate(@age / punch_seconds)
  for at in piece.layout.cells_near(@place, @radius) {
    offset = piece.layout.place_of(at) - @place
    outline = if @tool is :star { @radius * star_outline(offset) } else { @radius }
    piece.raise(at, height * (1 - rounded_cone(offset.length() / outline)))
  }
}

// The wheel is slightly domed. It takes off high spots quickly, and then sinks slowly.
fn Stroke.grind(self, edit piece: Piece, seconds: F32) {
  var under = List<(Index, F32)>()
  reach = reach_of(@tool, @radius)
  for at in piece.layout.cells_near(@place, reach) {
    out = (piece.layout.place_of(at) - @place).length() / reach
    if out < 1 {
      under.push((at, piece.top_at(at) - out * out * 0.25 * piece.thickness))
    }
  }

  highest = under.map(((_, height)) => height).max() else return
  touching = under.count(((_, height)) => height > highest - 0.02 * piece.thickness)
  speed = mix(1.6, 0.25, smoothstep(0, 0.15, F32(touching) / F32(under.size)))
  level = highest - speed * piece.thickness * seconds
  for (at, height) in under {
    if height > level { piece.carve(at, height - level) }
  }
}

fn Stroke.heat(self, edit piece: Piece, seconds: F32) {
  reach = reach_of(@tool, @radius)
  for at in piece.layout.cells_near(@place, reach) {
    distance = (piece.layout.place_of(at) - @place).length()
    piece.warm(at, min(piece.finishes[at].heat + 3 * seconds, smoothstep(reach, 0, distance) * 1.3))
  }
}

// This is 0.0 in the middle and 1.0 at the rim. A cone's straight sides space the rings evenly.
fn rounded_cone(out: F32) -> F32 {
  tip: F32 = 0.3
  (sqrt(out * out + tip * tip) - tip) / (sqrt(1 + tip * tip) - tip)
}

// How far a five-pointed star reaches in this direction, where its points reach 1.0.
pub fn star_outline(toward: Vec2) -> F32 { 1 / (1.45 - 0.45 * cos(5 * toward.x.atan2(-toward.y))) }

pub fn nearest_between(from: Vec2, to: Vec2, place: Vec2) -> Vec2 {
  along = to - from
  from + along * saturate((place - from).dot(along) / max(along.dot(along), 0.000001))
}
