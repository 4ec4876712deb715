// Tests that the picture shows each crack. They're pink there, as no metal is.
import test_tabs { BrowserTab, wait }
import ./viewer {
  color_at, cracked, draw_section, gauges, hold, look_at, look_of, notice, open_billet, redraw, run,
  section, section_bands, section_column,
}

with test_tabs

// The places that show a crack, on a grid that reaches `reach` millimeters from (x, y).
fn cracks_near(tab: BrowserTab, x: F64, y: F64, reach: F64, steps: Int) -> List<(F64, F64)> {
  var found = List<(F64, F64)>()
  for across in -steps..=steps {
    for down in -steps..=steps {
      place = (x + reach * F64(across) / F64(steps), y + reach * F64(down) / F64(steps))
      if look_at(tab, place.0, place.1) == :crack { found.push(place) }
    }
  }

  found
}

// A bump that's been drilled this thin cracks when it's rolled flat.
fn make_thin_bump(tab: BrowserTab, x: F64, y: F64) {
  for tool in ["Punch", "Drill", "Drill", "Drill"] {
    tab.click(tool)
    hold(tab, x, y, 800ms)
  }
}

// The eye's floor is 5.6 mm lower than a billet's surface, so it's seen 2.8 mm further down.
test "a small crack shows in the eye where it lies, and nowhere else, until it's undone" {
  set_time_limit(10m)
  tab = open_billet()
  make_thin_bump(tab, 0.0, 24.75)
  run(tab, ["Heat", "Roll", "Polish"])
  redraw(tab)
  expect cracked(tab) == "1%" and cracks_near(tab, 0.0, 27.5, 1.5, 8).size > 0
  expect cracks_near(tab, 0.0, 0.0, 36.0, 18).all(((x, y)) => x.abs() < 2 and (y - 27.5).abs() < 2)

  for _ in 0..2 { tab.click("Undo") }
  redraw(tab)
  expect cracked(tab) == "0%" and cracks_near(tab, 0.0, 27.5, 4.0, 12) == []
}

fn bond_only(tab: BrowserTab, kept: Str) {
  tab.click("New stack")
  for metal in ["Silver", "Shakudō", "Copper"] {
    if metal != kept { tab.click("Remove {metal}") }
  }

  tab.click("Bond the stack")
}

// The smallest punch cracks the floor of the smallest hole, which is so steep that its own front
// wall may hide the place.
test "the smallest crack shows wherever it is, on dark metal as on light" {
  set_time_limit(10m)
  tab = open_billet()
  bond_only(tab, each("Silver", "Shakudō"))
  tab.type("Size", "2")
  places = [(-26.0, -26.0), (1.0, 0.0), (13.5, 8.0), (26.0, 20.0)]
  for (x, y) in places {
    for _ in 0..4 { hold(tab, x, y, 700ms) }
  }

  run(tab, ["Polish"])
  redraw(tab)
  expect cracked(tab) == "0%" and places.all(((x, y)) => cracks_near(tab, x, y, 3.0, 8) == [])

  tab.click("Punch")
  for (x, y) in places { hold(tab, x, y, 200ms) }
  redraw(tab)
  expect cracked(tab) == "1%"
  for (x, y) in places { expect cracks_near(tab, x, y + 1.5, 1.5, 8).size > 0 }

  // The section runs through the second, which is cracked right through. The cells beside the
  // punch's tip have been raised 2.9 mm, so their underside is 56 pixels from the top.
  expect section_column(tab, 407.0).map(look_of).find_last_where(look => look == :crack) == 56
}

// How far down a column's last mark is, as a share of the metal's thickness there.
fn marked_share(tab: BrowserTab, x: Int) -> F64 {
  metal = section_column(tab, F64(x)).map(look_of).filter(look => look != :mat)
  F64(metal.find_last_where(look => look == :crack).map(row => row + 1) else 0) / F64(metal.size)
}

// The pixels at which the cross-section's metal begins and ends.
fn metal_span(tab: BrowserTab) -> (Int, Int) {
  box = tab.bounding_box(section)
  looks = List.filled_by(
    box.width.to_int_clamped(0, 2000),
    x => look_of(tab.color_at(section, F64(x), box.height * 0.8)),
  )
  (
    looks.find_where(look => look != :mat) else panic("there's no metal"),
    looks.find_last_where(look => look != :mat) else panic("there's no metal"),
  )
}

// The edges are worked 255,000 past their limit, which is 0.64 mm, and each millimeter further in
// takes 0.045 off that. A pixel is 0.04 mm high.
test "a section shows how deep four cold passes have cracked the edges, and a sound middle" {
  set_time_limit(10m)
  tab = open_billet()
  run(tab, ["Roll", "Roll", "Roll", "Roll"])
  expect gauges(tab)[2..] == ["2.8 mm", "52%"]

  draw_section(tab, (0.0, -30.0), (0.0, 30.0))
  redraw(tab)
  (back, front) = metal_span(tab)
  for (y, depth) in [(27.5, 0.63), (21.0, 0.34), (16.0, 0.11), (13.0, 0.0), (0.0, 0.0)] {
    inset = (F64(front - back) * (27.75 - y) / 55.5).to_int_clamped()
    for x in [back + inset, front - inset] {
      expect if depth == 0 {
        marked_share(tab, x) == 0
      } else {
        (marked_share(tab, x) * 2.8 - depth).abs() < 0.06
      }
    }
  }

  // Between the marks, the top two layers can still be told apart.
  among_marks = List.filled_by(
    8,
    k => section_column(tab, F64(back + 4 + k)).map(look_of).filter(look => look != :mat),
  )
  expect among_marks.any(looks => looks[2] == :silver)
  expect among_marks.any(looks => looks[7] == :dark)

  draw_section(tab, (-50.0, 0.0), (50.0, 0.0))
  redraw(tab)
  for tenth in 1..10 { expect not section_bands(tab, F64(tenth) / 10).has(:crack) }
}

// The sheet ends 70 mm square, and is drawn at about 0.84 of a billet's scale.
test "a cold pass across cracks the back and the front, and a turn takes those to the sides" {
  set_time_limit(10m)
  tab = open_billet()
  run(tab, ["Roll", "Turn", "Roll"])
  redraw(tab)
  (before, found) = (cracked(tab), cracks_near(tab, 0.0, 0.0, 32.0, 32))
  expect before != "0%" and found.all(((_, y)) => y.abs() > 25)
  expect found.count(((_, y)) => y < 0) > 5 and found.count(((_, y)) => y > 0) > 5

  run(tab, ["Turn"])
  redraw(tab)
  turned = cracks_near(tab, 0.0, 0.0, 32.0, 32)
  expect cracked(tab) == before and turned.all(((x, _)) => x.abs() > 25)
  expect turned.count(((x, _)) => x < 0) > 5 and turned.count(((x, _)) => x > 0) > 5
}

// Shakudō takes two passes. After four the sheet is so long that it's drawn smaller than a billet
// is.
test "rolling on without heating cracks the edges, and leaves the middle whole" {
  set_time_limit(10m)
  tab = open_billet()
  for _ in 0..2 { tab.click("Roll") }
  wait(5s)
  redraw(tab)
  expect tab.is_visible("Heat it before rolling") and tab.count(notice) == 0
  expect cracks_along(tab, -20.0) == 0

  for _ in 0..2 { tab.click("Roll") }
  wait(5s)
  redraw(tab)
  expect tab.is_visible("Worked past its limit") and tab.has_text(notice, "It cracked!")
  expect cracks_along(tab, -20.0) >= 3 and cracks_along(tab, 0.0) == 0
}

fn cracks_along(tab: BrowserTab, y: F64) -> Int {
  List.filled_by(300, k => color_at(tab, F64(k) * 0.2 - 30.0, y)).count(color => color.r < 110)
}
