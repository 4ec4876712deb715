// Helpers for tests that work a piece through a whole session.
import shading { vec2 }
import ./design { Design }
import ./jobs { Chore }
import ./readout { Readout }
import ./section { Section }
import ./session { Session }
import ./tools { Tool }
import ./workshop { Hand }

pub fn classic() -> Session {
  Session(Design { pattern: [:silver, :shakudo, :copper], layers: 15 }.stack())
}

pub fn wait(edit session: Session, seconds: F32, hand: Hand? = none) {
  for _ in 0..(seconds * 10).round().to_int_clamped() { session.step(hand, 0.1) }
}

// Each job is a step of its own, and the sheet has cooled by the end.
pub fn run(edit session: Session, chores: [Chore]) {
  for chore in chores {
    session.obey(:begin(chore))
    while not session.shop.is_idle() { session.step(none, 0.7) }
  }

  session.step(none, 3)
}

pub fn pressing(tool: Tool, x: F32, y: F32) -> Hand {
  Hand { tool, radius: 6, place: vec2(x, y), is_pressed: true }
}

pub fn use(edit session: Session, tool: Tool, x: F32, y: F32) {
  wait(edit session, 1, hand: pressing(tool, x, y))
  wait(edit session, 0.1)
}

pub fn panel(session: Session) -> Readout { Readout.of(session.shop.piece, stop: session.stop) }

pub fn gauges(session: Session) -> Text {
  Readout { length, width, thickness, cracked, .. } = panel(session)
  "{length.to_fixed(0)} by {width.to_fixed(0)} by {thickness.to_fixed(1)}, {cracked}%"
}

pub fn section(session: Session) -> Section { Section.along(session.shop.piece, session.shop.line) }
