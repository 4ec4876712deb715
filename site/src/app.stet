import browser
import ./page/controls
import ./page/play

view Page() {
  <main>
    <Bench/>
  </main>
}

view Bench() {
  <div class="bench">
    <canvas
      role="img"
      aria-label="A sheet of layered metal on a bench. Press or drag on it to use the chosen tool."
      on.mount={play.use_bench(element)}
      on.pointerdown={controls.point(event, true)}
      on.pointermove={controls.point(event, controls.is_held())}
      on.pointerup={controls.point(event, false)}
      on.pointercancel={controls.leave()}
      on.pointerleave={controls.leave()}
    ></canvas>
    if play.has_gpu == false { <p class="notice">"This page needs WebGPU."</p> }
  </div>
}
