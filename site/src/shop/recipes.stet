// The patterns that the jeweler knows. Each comes out differently for a different seed.
import random
import shading { Vec2, mix, noise, sin, vec2 }
import ./design { Preset }
import ./jobs { Chore }
import ./tools { Tool }

// A new billet reaches this many millimeters from its middle.
const half_width: F32 = 27.75

// A mark's path is relative to the sheet, as a Line's ends are.
pub type Step =
  | say(Text)
  | mark(tool: Tool, radius: F32, path: List<Vec2>)
  | run(Chore)
  | rest(seconds: F32)

pub table Recipe | title: Str      | preset: Preset {
  burl           | "Burl"          | :cedar
  eyes           | "Eyes"          | :classic
  ladder         | "Ladder"        | :ember
  stream         | "Flowing grain" | :frost
  lattice        | "Lattice"       | :midnight
  stars          | "Stars"         | :sunrise
  round_eyes     | "Round eyes"    | :midnight
}

pub fn Recipe.steps(self, seed: Int) -> List<Step> {
  var dice = Dice { rng: random.new(seed) }
  match self {
    :burl => burl()
    :eyes => eyes(edit dice)
    :ladder => ladder(edit dice)
    :lattice => lattice(edit dice)
    :stream => stream(edit dice)
    :stars => stars(edit dice)
    :round_eyes => round_eyes(edit dice)
  }
}

fn burl() -> List<Step> {
  var steps: List<Step> = [
    :say("A hammer raises ridges from behind."),
    :rest(1),
    :run(:hammer),
    :rest(1),
  ]
  steps.extend([:say("Grinding them off slices through the layers."), :run(:grind), :rest(1)])
  steps + rolling(3) + finishing()
}

fn eyes(edit dice: Dice) -> List<Step> {
  var steps: List<Step> = [:say("Each hole bares a ring of every layer that it goes through.")]
  for (place, radius) in scatter(edit dice, vec2(half_width, half_width), 9, 3.5, 0.82, 24) {
    steps.push(:mark(:drill, radius, [place]))
  }

  steps + rolling(3) + finishing()
}

fn ladder(edit dice: Dice) -> List<Step> {
  var steps: List<Step> = [:say("Grooves across the billet will be the rungs.")]
  bow = dice.between(-0.1, 0.1)
  for rung in 0..7 {
    x = mix(-0.88, 0.88, F32(rung) / 6)
    steps.push(:mark(:gouge, 4.2, path(t => vec2(x + bow * (t * t - 0.4), t * 1.3))))
  }

  steps + rolling(4) + finishing()
}

fn lattice(edit dice: Dice) -> List<Step> {
  var steps: List<Step> = [:say("Wavy grooves cut twice as deep where they meet.")]
  waves = dice.between(4, 7)
  for groove in 0..8 {
    (x, down) = (mix(-0.9, 0.9, F32(groove) / 7), F32(1 - groove % 2 * 2))
    steps.push(:mark(:gouge, 3.8, path(t => vec2(x + 0.11 * sin(t * waves), t * 1.25 * down))))
  }

  steps + rolling(3) + finishing()
}

fn stream(edit dice: Dice) -> List<Step> {
  var steps: List<Step> = [:say("Long, wandering cuts run the way that the sheet will stretch.")]
  seed = dice.between(0, 100)
  for cut in 0..6 {
    y = mix(-0.92, 0.92, F32(cut) / 5)
    radius = dice.between(5, 7)
    steps.push(
      :mark(
        :gouge,
        radius,
        path(t => vec2(t * 1.25, y + noise(vec2(seed + t * 1.8, y * 1.3)) * 0.8 - 0.4)),
      )
    )
  }

  steps.push(:say("A few holes make knots."))
  for (place, radius) in scatter(edit dice, vec2(half_width, half_width), 6.5, 4, 2, 3) {
    steps.push(:mark(:drill, radius, [place * 0.8]))
  }

  steps + rolling(4) + finishing()
}

fn stars(edit dice: Dice) -> List<Step> {
  var steps: List<Step> = [
    :say("This sheet is rolled first, so that its stars won't be stretched."),
  ]
  steps.extend([
    :run(:roll),
    :run(:roll),
    :run(:heat),
    :say("The punch strikes from behind, and cuts nothing."),
  ])
  for (place, radius) in scatter(edit dice, vec2(43, half_width), 12, 2.5, 0.78, 44) {
    steps.push(:mark(if radius > 5.5 { :star } else { :punch }, radius, [place]))
  }

  steps.extend([:say("Grinding off the bumps opens them up."), :rest(1), :run(:grind)])
  steps + finishing()
}

// The first pass after drilling mostly fills the holes, and stretches them little. So it takes two
// passes that way to match one the other way.
fn round_eyes(edit dice: Dice) -> List<Step> {
  var steps: List<Step> = [:say("This sheet is rolled to a width first."), :run(:roll)]
  steps.push(:say("Its holes will stay round, since it's going to be rolled both ways."))
  for (place, radius) in scatter(edit dice, vec2(35, half_width), 9, 3.5, 0.92, 24) {
    steps.push(:mark(:drill, radius, [place]))
  }

  for _ in 0..3 {
    steps.extend([
      :say("Metal resents a change of direction, so it's heated before it's turned."),
      :run(:heat),
      :run(:turn),
      :say("Rolling across draws the eyes out the other way."),
      :run(:roll),
    ])
  }

  steps + finishing()
}

fn rolling(passes: Int) -> List<Step> {
  remark = Step.say("The rollers push the high metal into the hollows, and draw the sheet out.")
  List.filled_by(2 * passes, k => if k % 2 == 0 { remark } else { :run(:roll) })
}

fn finishing() -> List<Step> {
  [
    :say("Polishing brings out each metal's color."),
    :run(:polish),
    :say("Finished. Touch it to take over, or watch the next."),
  ]
}

// The points of a curve, as `t` runs from -1.0 to 1.0.
fn path(point: fn(F32) -> Vec2) -> List<Vec2> { List.filled_by(41, k => point(F32(k) / 20 - 1)) }

// Up to `count` circles on a sheet of this half size, each a little smaller than the last. Two are
// never nearer than `spacing` times the distance at which they'd touch.
fn scatter(
  edit dice: Dice,
  half_size: Vec2,
  largest: F32,
  smallest: F32,
  spacing: F32,
  count: Int,
) -> List<(Vec2, F32)> {
  tries = 900
  var circles = List<(Vec2, F32)>()
  for attempt in 0..tries {
    radius = mix(largest, smallest, F32(attempt) / F32(tries))
    place = vec2(dice.between(-0.93, 0.93), dice.between(-0.93, 0.93))
    is_clear = circles.all(
      ((other, size)) => ((other - place) * half_size).length() > (size + radius) * spacing
    )
    if is_clear and circles.size < count { circles.push((place, radius)) }
  }

  circles
}

type Dice { rng: random.Rng }

fn Dice.between(edit self, low: F32, high: F32) -> F32 { mix(low, high, F32(@rng.float())) }
