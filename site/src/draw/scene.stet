// Draws the workshop, and keeps what the GPU needs from one frame to the next.
import browser
import graphics { Frame }
import ../shop/workshop { Workshop }
import ./bench
import ./lens { Lens }
import ./surface { Surface }

pub type Scene { surface: Surface, version: Int }

pub fn Scene.of(shop: Workshop) -> Scene {
  Scene { surface: Surface.of(shop.piece), version: shop.version }
}

pub fn Scene.draw(edit self, canvas: HTMLCanvasElement, shop: Workshop, lens: Lens) {
  if @version != shop.version { self = Scene.of(shop) }
  Frame.new(canvas).render_to_screen(bench.mat, (edit pass) => {
    pass.camera = lens.camera
    bench.draw(edit pass, @surface, lens)
    @surface.draw(edit pass, lens, shop.time)
  })
}
