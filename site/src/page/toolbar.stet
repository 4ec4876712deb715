// The row of tools and jobs under the bench.
import icons { Icon }
import widgets/shortcuts { Keys }
import ../shop/jobs { Chore }
import ../shop/tools { Tool }
import ./controls
import ./status

// How a button is shown, and the key that presses it.
pub data Face { label: Text, keys: Keys, tip: Text }

pub table face_of_tool(tool: Tool) -> Face {
  :drill   => Face { label: "Drill", keys: "1", tip: "Hold to drill an eye." }
  :gouge   => Face { label: "Gouge", keys: "2", tip: "Drag to cut a groove." }
  :punch   => Face { label: "Punch", keys: "3", tip: "Raise a bump from behind, to grind off." }
  :star    => Face { label: "Star", keys: "4", tip: "Raise a star from behind, to grind off." }
  :wheel   => Face { label: "Wheel", keys: "5", tip: "Grind by hand. High spots go first." }
  :torch   => Face { label: "Torch", keys: "6", tip: "Soften just the metal that's under the flame." }
  :section => Face { label: "Section", keys: "7", tip: "Drag a line to see inside. It cuts nothing." }
}

pub table face_of_chore(chore: Chore) -> Face {
  :roll   => Face { label: "Roll", keys: "r", tip: "Roll it thinner and longer, which hardens it." }
  :heat   => Face { label: "Heat", keys: "h", tip: "Heat it until it's soft again." }
  :hammer => Face { label: "Hammer", keys: "m", tip: "Dent it all over from behind, to grind off." }
  :grind  => Face { label: "Grind", keys: "g", tip: "Grind it flat." }
  :polish => Face { label: "Polish", keys: "p", tip: "Polish it, and bring out each metal's color." }
  :turn   => Face { label: "Turn", keys: "t", tip: "Turn it a quarter turn, to roll it across." }
}

pub view Toolbar(can_roll: Bool) {
  <div class="toolbar">
    <div role="group" aria-label="Hand tools">
      for tool in Tool.all {
        <Button
          face={face_of_tool(tool)}
          aria-pressed={tool == controls.tool and status.caption is none}
          on.click={controls.pick(tool)}
        >
          <ToolIcon tool={tool}/>
        </Button>
      }
    </div>
    <label class="size">
      "Size"
      <input
        type="range"
        min="2"
        max="12"
        value={controls.radius}
        on.input={controls.resize(value)}
      />
    </label>
    <div role="group" aria-label="The whole sheet" class="chores">
      <StopSlider/>
      for chore in Chore.all {
        is_stopped = chore is :roll and not can_roll
        face = face_of_chore(chore)
        <Button
          face={if is_stopped { Face { ..face, tip: @why_stopped } } else { face }}
          disabled={is_stopped}
          on.click={controls.order(:begin(chore))}
        >
          <ChoreIcon chore={chore}/>
        </Button>
      }
    </div>
  </div>
}

live stop = F64(controls.stop) / 1000
live stop_text = "{@stop.to_fixed(1)} mm"
live why_stopped = "No part of the sheet stands over the stop, at {@stop_text}."

view StopSlider() {
  <label class="stop">
    <span>"Stop at " <b>{@stop_text}</b></span>
    <input
      type="range"
      aria-label="Stop at"
      aria-valuetext={@stop_text}
      min="1"
      max="6"
      step="0.1"
      value={@stop}
      on.input={controls.set_stop(value)}
    />
  </label>
}

view Button(face: Face, children: view(), ...button) {
  <button class="ghost" data-tip={face.tip} data-tip-keys={face.keys} ...>
    children() {face.label}
  </button>
}

view ToolIcon(tool: Tool) {
  match tool {
    :drill => <Icon name={icons.drill}/>
    :gouge => <Icon name={icons.pen_line}/>
    :punch => <Icon name={icons.circle_dot}/>
    :star => <Icon name={icons.star}/>
    :wheel => <Icon name={icons.disc_3}/>
    :torch => <Icon name={icons.flame}/>
    :section => <Icon name={icons.slice}/>
  }
}

view ChoreIcon(chore: Chore) {
  match chore {
    :roll => <Icon name={icons.fold_vertical}/>
    :heat => <Icon name={icons.heater}/>
    :hammer => <Icon name={icons.hammer}/>
    :grind => <Icon name={icons.arrow_down_to_line}/>
    :polish => <Icon name={icons.sparkles}/>
    :turn => <Icon name={icons.rotate_cw}/>
  }
}
