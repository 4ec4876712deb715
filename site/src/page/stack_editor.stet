// The dialog in which a person chooses a new stack, or other metals for the piece on the bench.
import icons { Icon }
import extra/sortable { Sortable }
import widgets/dialog
import ../rules/metals { Metal, Stack, most_layers }
import ../shop/design { Design, LayerCount, Pattern, Preset }
import ./gauges { Swatch }
import ./shield
import ./status

const longest_pattern = 8

data Row { key id: Int, metal: Metal }

// These outlast the dialog, so it opens as it was left.
var rows = rows_of(Preset.classic.design)
var layers: LayerCount = Preset.classic.design.layers

live listed: Pattern? = Pattern.of(@rows.map(row => row.metal))
live stack: Stack? = @listed.map(pattern => Design { pattern, layers: @layers }.stack())

fn rows_of(design: Design) -> List<Row> {
  List.filled_by(design.pattern.size, id => Row { id, metal: design.pattern[id] })
}

fn add(metal: Metal) {
  @rows.push(Row { id: (@rows.map(row => row.id).max() else 0) + 1, metal })
}

pub view StackEditor(on.choose: Stack, on.keep: Pattern, on.close) {
  <dialog.Dialog
    aria-labelledby="editor-title"
    class="editor"
    on.close={on.close()}
    on.pointerup={shield.raise(event)}
  >
    <h2 id="editor-title">"Choose a stack"</h2>
    <div class="row" role="group" aria-label="Ready-made stacks">
      for preset in Preset.all {
        <button
          class="small"
          on.click={(@rows, @layers) = (rows_of(preset.design), preset.design.layers)}
        >
          {preset.label}
        </button>
      }
    </div>
    <div class="pattern">
      <PatternList/>
      <div class="preview" role="img" aria-label="The stack, from the side">
        for k, metal in (@stack else []) key k { <Swatch metal={metal}/> }
      </div>
    </div>
    <AddButtons/>
    <label>
      "{@layers} layers"
      <input type="range" aria-label="Layers" min="2" max={most_layers} value={edit @layers}/>
    </label>
    if status.readout is some(readout) {
      <p id="keep-hint" class="muted">
        "Your piece has {readout.layers} layers. Keep my pattern puts these metals into them."
      </p>
    }
    <footer>
      <button on.click={on.close()}>"Cancel"</button>
      <div class="row">
        <button
          aria-describedby="keep-hint"
          disabled={@listed is none}
          on.click={if @listed is some(pattern) { on.keep(pattern) }}
        >
          "Keep my pattern"
        </button>
        <button
          class="primary"
          disabled={@stack is none}
          on.click={if @stack is some(chosen) { on.choose(chosen) }}
        >
          "Bond the stack"
        </button>
      </div>
    </footer>
  </dialog.Dialog>
}

view PatternList() {
  <div>
    <small class="muted">
      if @rows.is_empty() {
        "Add a metal to begin."
      } else {
        "These repeat from the top down. Drag them to reorder."
      }
    </small>
    <Sortable
      items={@rows}
      id={row => row.id}
      name={row => row.metal.label}
      label="Metals"
      on.move={value.apply(edit @rows, row => row.id)}
    >
      view row(row) {
        <span class="metal"><Swatch metal={row.metal}/> {row.metal.label}</span>
        <button
          class="ghost icon small"
          aria-label="Remove {row.metal.label}"
          on.click={@rows.retain(other => other.id != row.id)}
        >
          <Icon name={icons.x}/>
        </button>
      }
    </Sortable>
  </div>
}

view AddButtons() {
  <div class="row" role="group" aria-label="Add a metal">
    for metal in Metal.all {
      <button
        class="small ghost"
        aria-label="Add {metal.label}"
        disabled={@rows.size >= longest_pattern}
        on.click={add(metal)}
      >
        <Swatch metal={metal}/>
        "+ {metal.label}"
      </button>
    }
  </div>
}
