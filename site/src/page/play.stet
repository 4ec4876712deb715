// The frame loop. It owns the workshop, which goes on even while the browser has no GPU to give.
import browser
import gpu
import graphics
import shading { Vec2, vec2 }
import widgets/toasts
import ../draw/lens { Lens }
import ../draw/scene { Scene }
import ../shop/session { Order, Session }
import ../shop/workshop { Hand, Workshop }
import ./controls
import ./status
import ./toolbar { face_of_chore }

// A browser with a coarse clock may give two frames the same time, and a hidden tab gets none.
const shortest_step = 0.001
const longest_step = 0.1

pub var has_gpu: Bool? = none
var gpus_found = 0
var bench: HTMLCanvasElement? = none
var section: HTMLCanvasElement? = none

pub fn use_bench(canvas: HTMLCanvasElement) { @bench = canvas }

pub fn use_section(canvas: HTMLCanvasElement) { @section = canvas }

// In pixels.
pub fn bench_size() -> Vec2 {
  canvas = @bench else panic("the bench has been mounted")
  vec2(F32(canvas.width), F32(canvas.height))
}

// A browser may take its GPU away, as after a long sleep, and then have none for a while.
task find_gpu {
  loop {
    @has_gpu = await gpu.start()
    if @has_gpu == true {
      @gpus_found += 1
      await gpu.lost()
      @has_gpu = none
    }

    await sleep(2s)
  }
}

task play {
  run while @bench is some(bench_canvas) and @section is some(section_canvas)

  var session = Session.opening(Random.below(1_000_000))
  var lens = Lens(session.shop.piece, bench_size()), scene: Scene? = none, scene_gpu = 0
  var last_frame = await Window.next_frame()
  loop {
    now = await Window.next_frame()
    seconds = F32(((now - last_frame) / 1000.0).clamp(shortest_step, longest_step))
    last_frame = now
    for canvas in [bench_canvas, section_canvas] { graphics.resize_to_display(canvas) }
    for order in controls.take_orders() { obey(edit session, order) }
    session.step(persons_hand(session.shop, lens), seconds)
    lens.follow(session.shop.piece, session.shop.swing(), bench_size(), seconds)
    status.publish(session)

    if @has_gpu != true { continue }
    if scene_gpu != @gpus_found { (scene, scene_gpu) = (Scene.of(session.shop), @gpus_found) }
    if edit scene is some(it) {
      it.refresh(session.shop, seconds)
      it.draw_bench(bench_canvas, session.shop, session.hand, lens)
      it.draw_section(section_canvas)
    }
  }
}

// The notice isn't a warning, since a run of those would pile up over the buttons.
fn obey(edit session: Session, order: Order) {
  if not session.obey(order) and order is :begin(chore) {
    toasts.show(
      "{face_of_chore(chore).label} was refused. Let the jobs in hand finish first, or undo them."
    )
  }
}

fn persons_hand(shop: Workshop, lens: Lens) -> Hand? {
  pointer = try controls.take_pointer()
  Hand {
    tool: controls.tool,
    radius: F32(controls.radius),
    place: lens.place_at(pointer.uv, shop.piece),
    is_pressed: pointer.is_pressed,
  }
}
