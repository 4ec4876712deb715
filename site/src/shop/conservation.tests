// Tests that no metal is made or lost, and that layers keep their order, through a whole session.
import random
import shading { vec2 }
import ../rules/sheet { Sheet }
import ./design { Preset }
import ./jobs { Chore }
import ./session { Session }
import ./tools { Tool }
import ./workshop { Hand }

fn volumes(sheet: Sheet) -> List<Int> {
  var totals = List.filled_by(sheet.stack.size, layer => Int(sheet.shavings[layer]))
  for cell in sheet.cells {
    for layer, volume in cell.layers { totals[layer] += volume }
  }

  totals
}

fn random_hand(edit rng: random.Rng) -> Hand {
  Hand {
    tool: Tool.all[rng.below(Tool.all.size)],
    radius: F32(2 + rng.below(11)),
    place: vec2(F32(rng.below(120) - 60), F32(rng.below(80) - 40)),
    is_pressed: rng.below(3) > 0,
  }
}

// Tools are used while the machines run, until the sheet is too thin to roll.
test "careless work loses no metal, and uncovers layers only from the top" {
  set_time_limit(10m)
  var session = Session(each(Preset.frost, :midnight).design.stack()), rng = random.new(each(1, 2))
  at_start = volumes(session.shop.piece.sheet)
  for _ in 0..150 {
    layer_counts = session.shop.piece.sheet.cells.map(cell => cell.layers.size)
    session.obey(:begin(Chore.all[rng.below(Chore.all.size)]))
    session.step(random_hand(edit rng), 0.9)
    sheet = session.shop.piece.sheet
    expect volumes(sheet) == at_start
    for at, cell in sheet.cells { expect cell.layers.size <= layer_counts[at] }
  }

  expect session.shop.piece.thickness < 1.5
}
