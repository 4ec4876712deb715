// Tests that look for cracks in the picture, where they're pink, as no metal is.
import test_tabs { BrowserTab, css, wait }
import ./viewer { hold, look_at, open_billet, redraw }

with test_tabs

fn cracked(tab: BrowserTab) -> Text { tab.texts(css(".gauges dd"))[2] }

// The places that show a crack, on a grid that reaches `reach` millimeters from (x, y).
fn cracks_near(tab: BrowserTab, x: F64, y: F64, reach: F64, steps: Int) -> List<(F64, F64)> {
  var found = List<(F64, F64)>()
  for across in -steps..=steps {
    for down in -steps..=steps {
      place = (x + reach * F64(across) / F64(steps), y + reach * F64(down) / F64(steps))
      if look_at(tab, place.0, place.1) == :crack { found.push(place) }
    }
  }

  found
}

// A bump that's been drilled this thin cracks when it's rolled flat.
fn make_thin_bump(tab: BrowserTab, x: F64, y: F64) {
  for tool in ["Punch", "Drill", "Drill", "Drill"] {
    tab.click(tool)
    hold(tab, x, y, 800ms)
  }
}

fn run(tab: BrowserTab, chores: [Str]) {
  for chore in chores {
    tab.click(chore)
    wait(2500ms)
  }
}

// The eye's floor is 5.6 mm lower than a billet's surface, so it's seen 2.8 mm further down.
test "a small crack shows in the eye where it lies, and nowhere else, until it's undone" {
  set_time_limit(10m)
  tab = open_billet()
  make_thin_bump(tab, 0.0, 24.75)
  run(tab, ["Heat", "Roll", "Polish"])
  redraw(tab)
  expect cracked(tab) == "1%" and cracks_near(tab, 0.0, 27.5, 1.5, 8).size > 0
  expect cracks_near(tab, 0.0, 0.0, 36.0, 18).all(((x, y)) => x.abs() < 2 and (y - 27.5).abs() < 2)

  for _ in 0..2 { tab.click("Undo") }
  redraw(tab)
  expect cracked(tab) == "0%" and cracks_near(tab, 0.0, 27.5, 4.0, 12) == []
}

fn bond_only(tab: BrowserTab, kept: Str) {
  tab.click("New stack")
  for metal in ["Silver", "Shakudō", "Copper"] {
    if metal != kept { tab.click("Remove {metal}") }
  }

  tab.click("Bond the stack")
}

// The smallest punch cracks the floor of the smallest hole, which is so steep that its own front
// wall may hide the place.
test "the smallest crack shows wherever it is, on dark metal as on light" {
  set_time_limit(10m)
  tab = open_billet()
  bond_only(tab, each("Silver", "Shakudō"))
  tab.type("Size", "2")
  places = [(-26.0, -26.0), (1.0, 0.0), (13.5, 8.0), (26.0, 20.0)]
  for (x, y) in places {
    for _ in 0..4 { hold(tab, x, y, 700ms) }
  }

  run(tab, ["Polish"])
  redraw(tab)
  expect cracked(tab) == "0%" and places.all(((x, y)) => cracks_near(tab, x, y, 3.0, 8) == [])

  tab.click("Punch")
  for (x, y) in places { hold(tab, x, y, 200ms) }
  redraw(tab)
  expect cracked(tab) == "1%"
  for (x, y) in places { expect cracks_near(tab, x, y + 1.5, 1.5, 8).size > 0 }
}
