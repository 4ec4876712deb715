// Helpers for tests that work a bare piece, with no session around it.
import shading { Vec2, vec2 }
import ../rules/mill { Stop }
import ./jobs { Chore, Job }
import ./piece { Piece }
import ./session { first_stop }
import ./tools { Stroke, Tool }

// The steps are long and uneven, as they would be on a slow machine.
pub fn do_job(edit piece: Piece, chore: Chore, stop: Stop = first_stop) {
  var job = Job(chore, piece, stop)
  while not job.is_done() { job.step(edit piece, 0.07 + job.progress) }
}

// One stroke, which takes a second.
pub fn make(edit piece: Piece, tool: Tool, radius: F32, from: Vec2, to: Vec2) {
  var stroke = Stroke(tool, radius, from)
  stroke.step(edit piece, to, 1)
  piece.measure()
}

pub type Radius = Int where 2 <= it <= 12
pub type Offset = Int where -100 <= it <= 100

// A stroke for tests to generate. Its ends are percentages of however far a test wants to reach.
pub data Mark { tool: Tool, radius: Radius, from: (Offset, Offset), to: (Offset, Offset) }

// `reach` is in millimeters from the middle.
pub fn Mark.ends(self, reach: F32) -> (Vec2, Vec2) {
  (vec2(F32(@from.0), F32(@from.1)) * reach / 100, vec2(F32(@to.0), F32(@to.1)) * reach / 100)
}
