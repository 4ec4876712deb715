// The line that the cross-section is taken along. It has a dot at its start and a ring at its end,
// as the cross-section does.
import gpu
import graphics { RenderPass }
import shading { Quad, abs, direction, fract, rgb, smoothstep, step }
import ../shop/piece { Piece }
import ../shop/section { Line }
import ../shop/tools { nearest_between }
import ./lens { Lens, lifted }

const chalk = rgb(0.25, 0.85, 1)

// Unless it's in use, only its ends are drawn, so that it doesn't spoil the pattern.
pub fn draw(
  edit pass: RenderPass,
  line: Line,
  piece: Piece,
  swing: F32,
  lens: Lens,
  is_in_use: Bool,
) {
  from = lifted(piece.layout.absolute(line.from).rotate(direction(swing)), piece.thickness)
  to = lifted(piece.layout.absolute(line.to).rotate(direction(swing)), piece.thickness)
  unit = lens.camera.size.y / 500
  pass.draw_quads(
    gpu.Buffer.of([0]),
    :alpha,
    _ => Quad.stroke(from, to, 8 * unit),
    (pixel, _) => {
      place = pixel.position_2d()
      (from_start, from_end) = ((place - from).length(), (place - to).length())
      ends = min(from_start - 4.5 * unit, abs(from_end - 4 * unit) - unit)
      is_dash = is_in_use and from_end > 4 * unit and fract(from_start / unit / 12) < 0.65
      dashes = if is_dash {
        (place - nearest_between(from, to, place)).length() - unit
      } else {
        unit * 8
      }

      chalk.with_alpha(smoothstep(lens.pixel, -lens.pixel, min(ends, dashes)))
    },
  )
}
