// The curls of metal that fly off the tools. They're only for show, and it's the sheet that keeps
// count of the shavings. But one is thrown for each few cubic millimeters that a layer loses.
import shading { Vec2, direction, exp, mix, random, vec2 }
import ../rules/sheet { cubic_millimeter }
import ./layout { Bounds }
import ./piece { Piece }

const curl_volume = 4 * cubic_millimeter
const most_curls = 700
const gravity: F32 = 260

// `rise` is its upward speed, and `layer` is the layer of the stack that it was cut from.
pub data Curl {
  place: Vec2,
  height: F32,
  velocity: Vec2,
  rise: F32,
  angle: F32,
  size: F32,
  layer: Int,
}

// Where curls come from. They start up to `spread` to either side, and fly up to `scatter` radians
// from the right.
pub data Source { place: Vec2, spread: F32 = 0, scatter: F32 = 3.14 }

// `thrown[k]` is how many curls layer k has given.
pub type Litter { pub readonly curls: List<Curl> = [], thrown: List<Int>, seed: Int = 0 }

pub fn Litter.new(piece: Piece) -> Litter {
  Litter { thrown: piece.sheet.shavings.map(volume => volume / curl_volume) }
}

// Throws the curls for whatever has been cut since the last call.
pub fn Litter.throw(edit self, piece: Piece, source: Source) {
  for layer, volume in piece.sheet.shavings {
    while @thrown[layer] < volume / curl_volume {
      curl = @new_curl(source, layer, piece.thickness)
      @curls.push(curl)
      @thrown[layer] += 1
    }
  }

  @curls.remove_range(0, max(@curls.size - most_curls, 0))
}

fn Litter.new_curl(edit self, source: Source, layer: Int, height: F32) -> Curl {
  @seed += 5
  heading = source.scatter * (2 * random(@seed) - 1)
  Curl {
    place: source.place + vec2(0, source.spread * (2 * random(@seed + 1) - 1)),
    height,
    velocity: direction(heading) * mix(40, 120, random(@seed + 2)),
    rise: mix(15, 55, random(@seed + 3)),
    angle: heading * 7,
    size: mix(0.35, 1.1, random(@seed + 4).powi(2)),
    layer,
  }
}

// A curl skitters on until it's off the sheet, so that none is left lying on the pattern.
pub fn Litter.step(edit self, piece: Piece, seconds: F32) {
  Bounds { left, right, back, front } = piece.layout.bounds()
  for edit curl in @curls {
    is_over_sheet = left < curl.place.x < right and back < curl.place.y < front
    ground = if is_over_sheet and curl.height > 0 { piece.thickness } else { 0 }
    curl.rise -= gravity * seconds
    curl.height += curl.rise * seconds
    if curl.height <= ground {
      (curl.height, curl.rise) = (ground, if ground > 0 { 14 } else { 0 })
    }

    if curl.height == 0 { curl.velocity *= exp(-12 * seconds) }
    curl.place += curl.velocity * seconds
    curl.angle += curl.velocity.length() * seconds * 0.3
  }
}
