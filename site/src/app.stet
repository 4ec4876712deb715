import browser
import icons { Icon }
import router
import widgets/shortcuts
import widgets/toasts
import widgets/tooltips
import ./page/controls
import ./page/gauges { Gauges, Ledger }
import ./page/keys
import ./page/play
import ./page/shield { Shield }
import ./page/stack_editor { StackEditor }
import ./page/status { Caption }
import ./page/toolbar { Toolbar, face_of_chore, face_of_tool }

task explain_cracks {
  run while (status.readout?.cracked else 0) > 0

  toasts.show(
    "It cracked! Heat the sheet between passes. Grinding can take a crack out.",
    kind: :warning,
  )
}

task ask_before_losing_work {
  run while status.has_own_work

  await router.ask_before_leaving("Your piece isn't saved. Leave anyway?")
}

view Page() {
  var listener = shortcuts.Listener()

  <main
    class="dark"
    on.keydown={
      // The listener hears a held key's repeats too, to keep them from the browser.
      if @listener.press(event, keys.commands()) is some(id) and not event.repeat { keys.run(id) }
    }
  >
    <Bench/>
    <CrossSection/>
    <Toolbar can_roll={status.readout?.can_roll == true}/>
    <Panel/>
    <tooltips.Tooltips/>
    <toasts.ToastList on.pointerup={shield.raise(event)}/>
    <Shield/>
  </main>
}

view Bench() {
  live face = face_of_tool(controls.tool)
  live caption = status.caption else Caption { title: @face.label, remark: @face.tip }

  <div class="bench">
    <canvas
      role="application"
      tabindex="0"
      aria-label="A sheet of layered metal on a bench. Press or drag on it to use the chosen tool."
      aria-describedby="bench-keys"
      on.mount={play.use_bench(element)}
      on.pointerdown={controls.pointer_down(event)}
      on.pointermove={controls.pointer_move(event)}
      on.pointerup={controls.pointer_up(event)}
      on.pointercancel={controls.pointer_leave(event)}
      on.pointerleave={controls.pointer_leave(event)}
      on.keydown={controls.key_down(event, play.bench_size())}
      on.keyup={controls.key_up(event)}
      on.blur={controls.lose_focus()}
    ></canvas>
    <p id="bench-keys" class="keys">"The arrows move the tool. Hold Space to press it."</p>
    if not status.waiting.is_empty() { <WaitingJobs/> }
    <p class="caption"><strong>{@caption.title}</strong>" {@caption.remark}"</p>
    if play.has_gpu == false { <p class="notice">"This page needs WebGPU."</p> }
  </div>
}

view WaitingJobs() {
  <div class="waiting">
    <strong id="waiting-title">"Waiting"</strong>
    <ol aria-labelledby="waiting-title">
      for k, chore in status.waiting key k { <li>{face_of_chore(chore).label}</li> }
    </ol>
  </div>
}

view CrossSection() {
  <figure class="section">
    <figcaption><span>"●"</span>"Cross-section, not to scale"<span>"○"</span></figcaption>
    <canvas
      role="img"
      aria-label="The sheet's layers along the chosen line"
      on.mount={play.use_section(element)}
    ></canvas>
  </figure>
}

view Panel() {
  <aside>
    <hgroup>
      <h1>"Wood Grain in Metal"</h1>
      <p>"Cut into a stack of metals and roll it flat, and the buried layers rise as grain."</p>
    </hgroup>
    <Buttons/>
    if status.readout is some(readout) {
      <Gauges readout={readout}/>
      <Ledger accounts={readout.accounts}/>
    }
  </aside>
}

view Buttons() {
  var is_choosing = false

  fn set_choosing(is_open: Bool) {
    @is_choosing = is_open
    controls.order(:set_choosing(is_open))
  }

  <div class="row buttons">
    <button class="primary" on.click={set_choosing(true)}>
      <Icon name={icons.layers}/>"New stack"
    </button>
    <button disabled={not status.can_undo} on.click={controls.order(:undo)}>
      <Icon name={icons.undo_2}/>"Undo"
    </button>
    <button disabled={not status.can_redo} on.click={controls.order(:redo)}>
      <Icon name={icons.redo_2}/>"Redo"
    </button>
    if status.caption is none {
      <button on.click={controls.order(:watch)}>
        <Icon name={icons.play}/>"Watch the jeweler"
      </button>
    } else {
      <button on.click={controls.order(:take_over)}><Icon name={icons.hand}/>"Take over"</button>
    }
  </div>
  if @is_choosing {
    <StackEditor
      on.choose={
        controls.order(:bond(value))
        set_choosing(false)
      }
      on.keep={
        controls.order(:change_metals(value))
        set_choosing(false)
      }
      on.close={set_choosing(false)}
    />
  }
}
