// Shavings, each of which is a short spiral of its layer's metal.
import gpu
import graphics { RenderPass }
import shading { Quad, abs, direction, fract, mix, saturate, sin, smoothstep }
import ../shop/litter { Curl }
import ./lens { Lens, lifted }
import ./surface { Surface, layer_color }

pub fn draw(edit pass: RenderPass, curls: List<Curl>, surface: Surface, lens: Lens) {
  if curls.is_empty() { return }
  pass.draw_quads(
    gpu.Buffer.of(curls),
    :alpha,
    curl => Quad.square(lifted(curl.place, curl.height), curl.size * 1.4 + lens.pixel),
    (pixel, curl) => {
      offset = (pixel.position_2d() - lifted(curl.place, curl.height)).rotate(direction(curl.angle))
      turn = fract(offset.y.atan2(offset.x * 0.8) / 6.2832)
      away = abs(offset.length() - curl.size * mix(0.4, 1.1, turn))
      half_width = 0.26 * curl.size * smoothstep(0, 0.25, turn) * smoothstep(1, 0.6, turn)
      glint = mix(0.3, 1, smoothstep(-0.6, 1, sin(turn * 9 + curl.angle * 2)))
      color = layer_color(surface.tints, F32(curl.layer) + 0.5, 0, 0) * glint
      color.with_alpha(saturate((half_width - away) / lens.pixel + 0.5) * saturate(half_width * 20))
    },
  )
}
