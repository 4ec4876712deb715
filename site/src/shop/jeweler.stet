// A jeweler who works through the recipes, with the same tools that a person has.
import shading { Vec2, floor, vec2 }
import ../rules/mill { Stop }
import ./piece { Piece }
import ./readout { Readout }
import ./recipes { Recipe, Step }
import ./tools { Tool }
import ./workshop { Hand, Workshop }

// These are in millimeters a second.
const reaching_speed: F32 = 170
const cutting_speed: F32 = 65

// The jeweler always rolls with this stop, whatever the slider says.
const own_stop: Stop = 1400

// How long a finished piece stays on the bench.
const admiring_seconds: F32 = 8

// `elapsed` is the time spent on the first of the `steps`, not counting the reach for a mark.
pub type Jeweler {
  pub readonly recipe: Recipe,
  pub readonly remark: Text = "",
  steps: List<Step>,
  elapsed: F32 = 0,
  place: Vec2 = vec2(40, 0),
}

// Puts the recipe's billet on the bench.
pub fn Jeweler.start(recipe: Recipe, seed: Int, edit shop: Workshop) -> Jeweler {
  shop.put_on_bench(Piece(recipe.preset.design.stack()))
  Jeweler { recipe, steps: recipe.steps(seed) + [Step.rest(admiring_seconds)] }
}

pub fn Jeweler.is_admiring(self) -> Bool { @steps.size <= 1 }

pub fn Jeweler.is_done(self) -> Bool { @steps.is_empty() }

// Whether they have begun a mark, and not yet moved on from it.
pub fn Jeweler.is_marking(self) -> Bool { @steps.first() is some(:mark(_, _, _)) and @elapsed > 0 }

// Returns what the jeweler's hand is doing, if it's holding a tool.
pub fn Jeweler.step(edit self, edit shop: Workshop, seconds: F32) -> Hand? {
  match try @steps.first() {
    :mark(tool, radius, path) => {
      is_pressed =
        @follow(shop, tool, path.map(point => shop.piece.layout.absolute(point)), seconds)
      return Hand { tool, radius, place: @place, is_pressed }
    }
    :say(remark) => {
      @remark = remark
      @move_on()
    }
    :run(:roll) if @elapsed == 0 and Readout.of(shop.piece, own_stop).temper is :at_risk => {
      @steps = [
        Step.say("Work has hardened it, so it's heated before it can crack."),
        :run(:heat),
        :say(@remark),
      ] + @steps
    }
    :run(chore) => {
      if @elapsed == 0 { shop.begin(chore, own_stop) }
      @elapsed += seconds
      if shop.is_idle() { @move_on() }
    }
    :rest(length) => {
      @elapsed += seconds
      if @elapsed >= length { @move_on() }
    }
  }

  none
}

fn Jeweler.move_on(edit self) {
  _ = @steps.remove(0)
  @elapsed = 0
}

// Reaches for the start of a path, and then presses the tool along it. Returns whether it's
// pressed.
fn Jeweler.follow(edit self, shop: Workshop, tool: Tool, path: [Vec2], seconds: F32) -> Bool {
  if @elapsed == 0 and @place != path[0] {
    gap = path[0] - @place
    reach = reaching_speed * seconds
    @place = if gap.length() <= reach { path[0] } else { @place + gap.normalize_or_zero() * reach }
    return false
  }

  needed = seconds_for(tool, path)
  if @elapsed >= needed {
    if shop.is_idle() { @move_on() }
    return false
  }

  @place = point_along(path, @elapsed / needed)
  @elapsed += seconds
  true
}

fn seconds_for(tool: Tool, path: [Vec2]) -> F32 {
  match tool {
    :drill => 0.6
    :punch | :star => 0.12
    else => (path[path.size - 1] - path[0]).length() / cutting_speed
  }
}

fn point_along(path: [Vec2], share: F32) -> Vec2 {
  position = share * F32(path.size - 1)
  before = floor(position).to_int_clamped(0, path.size - 1)
  path[before].mix(path[min(before + 1, path.size - 1)], position - F32(before))
}
