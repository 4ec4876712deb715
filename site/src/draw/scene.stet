// Draws the workshop, and keeps what the GPU needs from one frame to the next.
import browser
import graphics { Frame }
import shading { exp, mix }
import ../shop/section { Section }
import ../shop/workshop { Hand, Workshop }
import ./bench
import ./cracks { Cracks }
import ./curls
import ./cursor
import ./lens { Lens }
import ./machines
import ./marker
import ./slice { Slice }
import ./surface { Surface }

pub type Scene {
  surface: Surface,
  cracks: Cracks,
  edge: Slice,
  section: Slice,
  section_height: F32,
  version: Int,
}

pub fn Scene.of(shop: Workshop) -> Scene {
  section = Slice.of(Section.along(shop.piece, shop.line))
  Scene {
    surface: Surface.of(shop.piece),
    cracks: Cracks.of(shop.piece),
    edge: Slice.of(Section.of_front_edge(shop.piece, shop.piece.sheet.lie)),
    section_height: max(section.tallest, 1),
    section,
    version: shop.version,
  }
}

// The cross-section's scale eases to fit the sheet.
pub fn Scene.refresh(edit self, shop: Workshop, seconds: F32) {
  shown_height = @section_height
  if @version != shop.version { self = Scene.of(shop) }
  @section_height = mix(max(@section.tallest, 1), shown_height, exp(-6 * seconds))
}

pub fn Scene.draw_bench(self, canvas: HTMLCanvasElement, shop: Workshop, hand: Hand?, lens: Lens) {
  Frame.new(canvas).render_to_screen(bench.mat, (edit pass) => {
    pass.camera = lens.camera
    bench.draw(edit pass, @surface, lens)
    curls.draw(edit pass, shop.litter.curls.filter(curl => curl.height == 0), @surface, lens)
    @surface.draw(edit pass, lens, shop.time)
    @edge.draw_as_edge(edit pass, @surface, lens)
    curls.draw(edit pass, shop.litter.curls.filter(curl => curl.height > 0), @surface, lens)
    marker.draw(edit pass, shop.line, shop.piece, lens, is_in_use: hand?.tool == :section)
    @cracks.draw(edit pass, lens)
    if shop.job is some(job) { machines.draw(edit pass, job, shop.piece, lens, shop.time) }
    if hand is some(held) {
      cursor.draw(edit pass, shop.as_used(held), shop.piece, lens, shop.time)
    }
  })
}

pub fn Scene.draw_section(self, canvas: HTMLCanvasElement) {
  Frame.new(canvas).render_to_screen(
    bench.mat,
    (edit pass) => @section.draw_as_section(edit pass, @surface, @section_height),
  )
}
