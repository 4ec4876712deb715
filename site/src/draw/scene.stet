// Draws the workshop, and keeps what the GPU needs from one frame to the next.
import browser
import graphics { Frame, RenderPass }
import shading { exp, mix }
import ../rules/lie { turned }
import ../shop/section { Section }
import ../shop/workshop { Hand, Workshop }
import ./bench
import ./cracks { Cracks }
import ./curls
import ./cursor
import ./lens { Lens }
import ./machines
import ./marker
import ./slice { Slice }
import ./surface { Surface }

pub type Scene {
  surface: Surface,
  cracks: Cracks,
  edge: Slice,
  coming_edge: Slice?,
  section: Slice,
  section_height: F32,
  version: Int,
}

pub fn Scene.of(shop: Workshop) -> Scene {
  section = Slice.of(Section.along(shop.piece, shop.line))
  (lie, swing) = (shop.piece.sheet.lie, shop.swing())
  Scene {
    surface: Surface.of(shop.piece, swing),
    cracks: Cracks.of(shop.piece, swing),
    edge: Slice.of(Section.of_front_edge(shop.piece, lie)),
    coming_edge: if swing > 0 {
      Slice.of(Section.of_front_edge(shop.piece, turned(lie)))
    } else {
      none
    },
    section_height: max(section.tallest, 1),
    section,
    version: shop.version,
  }
}

// The cross-section's scale eases to fit the sheet.
pub fn Scene.refresh(edit self, shop: Workshop, seconds: F32) {
  shown_height = @section_height
  if @version != shop.version { self = Scene.of(shop) }
  @section_height = mix(max(@section.tallest, 1), shown_height, exp(-6 * seconds))
}

pub fn Scene.draw_bench(self, canvas: HTMLCanvasElement, shop: Workshop, hand: Hand?, lens: Lens) {
  Frame.new(canvas).render_to_screen(bench.mat, (edit pass) => {
    pass.camera = lens.camera
    bench.draw(edit pass, @surface, lens)
    curls.draw(edit pass, shop.litter.curls.filter(curl => curl.height == 0), @surface, lens)
    @draw_sheet(edit pass, lens, shop.time)
    curls.draw(edit pass, shop.litter.curls.filter(curl => curl.height > 0), @surface, lens)
    marker.draw(
      edit pass,
      shop.line,
      shop.piece,
      shop.swing(),
      lens,
      is_in_use: hand?.tool == :section,
    )
    @cracks.draw(edit pass, lens)
    if shop.job is some(job) { machines.draw(edit pass, job, shop.piece, lens, shop.time) }
    if hand is some(held) {
      cursor.draw(edit pass, shop.as_used(held), shop.piece, lens, shop.time)
    }
  })
}

// Two edges show during a turn. Parts of a wavy one may face away then, so the surface covers them.
fn Scene.draw_sheet(self, edit pass: RenderPass, lens: Lens, time: F32) {
  if @coming_edge is some(coming) {
    coming.draw_as_edge(edit pass, @surface, turned(@surface.lie), lens)
    @edge.draw_as_edge(edit pass, @surface, @surface.lie, lens)
    @surface.draw(edit pass, lens, time)
  } else {
    @surface.draw(edit pass, lens, time)
    @edge.draw_as_edge(edit pass, @surface, @surface.lie, lens)
  }
}

pub fn Scene.draw_section(self, canvas: HTMLCanvasElement) {
  Frame.new(canvas).render_to_screen(
    bench.mat,
    (edit pass) => @section.draw_as_section(edit pass, @surface, @section_height),
  )
}
