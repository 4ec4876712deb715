// Helpers for tests that work a piece through a whole session.
import shading { Vec2, vec2 }
import ../rules/metals { Metal }
import ./design { Design }
import ./inputs { Input, catch_up }
import ./jobs { Chore }
import ./ledger { entry_of }
import ./readout { Readout }
import ./section { Section }
import ./session { Session }
import ./tools { Tool }
import ./workshop { Hand }

pub fn classic() -> Session {
  Session(Design { pattern: [:silver, :shakudo, :copper], layers: 15 }.stack())
}

pub fn wait(edit session: Session, seconds: F32, hand: Hand? = none) {
  for _ in 0..(seconds * 10).round().to_int_clamped() { session.step(hand, 0.1) }
}

pub fn wait_until_idle(edit session: Session) {
  while not session.shop.is_idle() { session.step(none, 0.7) }
}

// Each job is a step of its own, and the sheet has cooled by the end.
pub fn run(edit session: Session, chores: [Chore]) {
  for chore in chores {
    session.obey(:begin(chore))
    wait_until_idle(edit session)
  }

  session.step(none, 3)
}

pub fn pressing(tool: Tool, x: F32, y: F32, radius: F32 = 6) -> Hand {
  Hand { tool, radius, place: vec2(x, y), is_pressed: true }
}

pub fn use(edit session: Session, tool: Tool, x: F32, y: F32, seconds: F32 = 1) {
  wait(edit session, seconds, hand: pressing(tool, x, y))
  wait(edit session, 0.1)
}

// The tool is held for half a second at each end.
pub fn drag(edit session: Session, tool: Tool, radius: F32, from: Vec2, to: Vec2) {
  for end in [from, to] {
    wait(edit session, 0.5, hand: pressing(tool, end.x, end.y, radius: radius))
  }

  wait(edit session, 0.5)
}

// An order finishes any tap at once. This gives one that does nothing else.
pub fn finish_tap(edit session: Session) {
  expect not session.can_redo()
  session.obey(:redo)
}

pub fn tap(tool: Tool, x: F32, y: F32) -> List<Input> { [:hand(pressing(tool, x, y)), :hand(none)] }

// Acts on all that came since the last frame, as the page does.
pub fn frame(edit session: Session, inputs: [Input], seconds: F32) {
  expect catch_up(edit session, inputs) == []
  session.step(none, seconds)
}

// The places are too far apart for one mark to reach another.
pub fn nth_tap(tool: Tool, k: Int) -> List<Input> {
  tap(tool, F32(k % 4) * 13 - 19.5, F32(k / 4) * 15 - 15)
}

pub fn panel(session: Session) -> Readout { Readout.of(session.shop.piece, session.stop) }

pub fn gauges(session: Session) -> Text {
  Readout { length, width, thickness, cracked, .. } = panel(session)
  "{length.to_fixed(0)} by {width.to_fixed(0)} by {thickness.to_fixed(1)}, {cracked}%"
}

// Each metal's cubic millimeters in the sheet, in the shavings and in all.
pub fn ledger(session: Session) -> List<(Metal, Int, Int, Int)> {
  panel(session).accounts.map(((metal, account)) => {
    entry = entry_of(metal, account)
    (metal, entry.sheet, entry.shavings, entry.stack)
  })
}

pub fn section(session: Session) -> Section { Section.along(session.shop.piece, session.shop.line) }
