// The frame loop. It owns the workshop, which goes on even while the browser has no GPU to give.
import browser
import gpu
import graphics
import shading { Vec2, vec2 }
import widgets/toasts
import ../draw/lens { Lens }
import ../draw/scene { Scene }
import ../shop/inputs { Input, catch_up, shortest_step }
import ../shop/jobs { Chore }
import ../shop/session { Session }
import ../shop/workshop { Hand, Workshop }
import ./controls
import ./status
import ./toolbar { face_of_chore }
import ./trail { Event, Pointer }

// A hidden tab gets no frames.
const longest_step: F32 = 0.1

pub var has_gpu: Bool? = none
var gpus_found = 0
var bench: HTMLCanvasElement? = none
var section: HTMLCanvasElement? = none

pub fn use_bench(canvas: HTMLCanvasElement) { @bench = canvas }

pub fn use_section(canvas: HTMLCanvasElement) { @section = canvas }

// In pixels.
pub fn bench_size() -> Vec2 {
  canvas = @bench else panic("the bench has been mounted")
  vec2(F32(canvas.width), F32(canvas.height))
}

// A browser may take its GPU away, as after a long sleep, and then have none for a while.
task find_gpu {
  loop {
    @has_gpu = await gpu.start()
    if @has_gpu == true {
      @gpus_found += 1
      await gpu.lost()
      @has_gpu = none
    }

    await sleep(2s)
  }
}

task play {
  run while @bench is some(bench_canvas) and @section is some(section_canvas)

  var session = Session.opening(Random.below(1_000_000))
  var lens = Lens(session.shop.piece, bench_size()), scene: Scene? = none, scene_gpu = 0
  var last_frame = await Window.next_frame()
  loop {
    now = await Window.next_frame()
    seconds = F32((now - last_frame) / 1000.0).clamp(shortest_step, longest_step)
    last_frame = now
    for canvas in [bench_canvas, section_canvas] { graphics.resize_to_display(canvas) }
    inputs = controls.take_events().map(event => input_of(event, session.shop, lens))
    for chore in catch_up(edit session, inputs) { report_refused(chore) }
    session.step(hand_of(controls.pointer_now(), session.shop, lens), seconds)
    lens.follow(session.shop.piece, session.shop.swing(), bench_size(), seconds)
    status.publish(session)

    if @has_gpu != true { continue }
    if scene_gpu != @gpus_found { (scene, scene_gpu) = (Scene.of(session.shop), @gpus_found) }
    if edit scene is some(it) {
      it.refresh(session.shop, seconds)
      it.draw_bench(bench_canvas, session.shop, session.hand, lens)
      it.draw_section(section_canvas)
    }
  }
}

// The notice isn't a warning, since a run of those would pile up over the sheet.
fn report_refused(chore: Chore) {
  toasts.show(
    "{face_of_chore(chore).label} was refused. Let the jobs in hand finish first, or undo them."
  )
}

fn input_of(event: Event, shop: Workshop, lens: Lens) -> Input {
  match event {
    :pointer(pointer) => :hand(hand_of(pointer, shop, lens))
    :order(order) => :order(order)
  }
}

fn hand_of(pointer: Pointer?, shop: Workshop, lens: Lens) -> Hand? {
  Pointer { uv, is_pressed, tool, radius, .. } = try pointer
  Hand { tool, radius: F32(radius), place: lens.place_at(uv, shop.piece), is_pressed }
}
