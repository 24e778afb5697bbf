import test_tabs { BrowserTab, TestColor, css, wait }
import ./playing {
  fly, in_the_air, map_color, open_game, pull_for, reading, sky_color, wait_for_report,
}

with test_tabs

// The scrap's 24 rows are centered, and each knot is 22 pixels wide.
fn knots_in_scrap(tab: BrowserTab, row: Int) -> Int {
  x = tab.bounding_box(css(".scrap")).width / 2.0 + F64(row - 12) * 22.0 + 16.0
  [22.0, 44.0, 66.0, 88.0, 110.0].count(y => tab.color_at(css(".scrap"), x, y).a > 200)
}

// In the air a knot is two pixels wide, so its color is blended with what's behind it.
fn is_teal(color: TestColor) -> Bool { min(color.g, color.b) > color.r + 90 }

test "a landing is reported with its seals, its scrap and its route" {
  set_time_limit(120s)
  tab = open_game()

  // This spends 21 knots on the first cliff, and 18 on the second.
  fly(tab, [144, 84, 528, 72])
  expect reading(tab, ".report h2") == "Safely down in the garden"
  expect reading(tab, ".earned small") == "100% of the way | 8 of 8 lit | She landed with 16 rows"
  expect reading(tab, ".scrap-size, .spent") == "16.2 of 24 rows | 7.8 rows of birds"
  expect [6, 7, 8, 23].map(row => knots_in_scrap(tab, row)) == [0, 1, 5, 5]

  // These are the first climb, the first cliff, the garden and the place where it landed.
  seen = [(465.0, 290.0), (700.0, 250.0), (3000.0, 40.0), (3196.0, 90.0)].map(
    ((x, y)) => map_color(tab, x, y)
  )
  expect seen == ["#4ff0e0", "#96604f", "#4a9e62", "#ffffff"]
  expect map_color(tab, 3196.0, 90.0, map: ".progress") == "#ffffff"
  expect map_color(tab, 325.0, 235.0) == "#f0b94d"  // The first lantern is lit.

  // Under the rider, the third row's birds have gone, and the tenth row's are still there.
  expect not is_teal(sky_color(tab, -44, 98)) and is_teal(sky_color(tab, -20, 98))
}

test "a crash earns nothing, and the next flight has a whole carpet" {
  tab = in_the_air()
  pull_for(tab, 400ms)
  wait_for_report(tab)

  // The cliff's face is 600 of the 2,920 spans away, and a carpet cruises at 150 a second.
  expect reading(tab, ".report h2") == "Stopped by a cliff"
  expect reading(tab, ".summary").starts_with("4.0 seconds in the air.")
  expect reading(tab, ".seals small") == "20% of the way | 0 of 8 lit | She landed with 16 rows"
  expect tab.count(css(".earned")) == 0
  expect map_color(tab, 465.0, 290.0) != "#4ff0e0"
  expect map_color(tab, 325.0, 235.0) == "#1c1436"  // The first lantern is dark.
  if each(true, false) { tab.click("Fly again") } else { tab.press("escape") }
  expect reading(tab, ".left") == "24 of 24 rows" and tab.is_visible("Take off")
  tab.press("space")
  expect not tab.is_visible("Take off")
}

test "a key that's held through a crash doesn't dismiss the report, or pull in the next flight" {
  set_time_limit(120s)
  tab = in_the_air()
  tab.key_down("space")
  wait_for_report(tab)
  tab.key_repeat("space")
  tab.key_up("space")
  expect reading(tab, ".scrap-size") == "0 of 24 rows"
  expect reading(tab, ".spent")
    == "15 rows of birds | 4 rows of arrows | 2 rows of knots | 3 rows of plain wool"
  tab.click("Fly again")
  tab.click("Take off")
  wait(1s)
  expect reading(tab, ".left") == "24 of 24 rows"
}

test "a climb into a floating isle ends the flight, and the map shows the isle" {
  tab = in_the_air(address: "/?sky=5")
  pull_for(tab, 1s)
  wait_for_report(tab)
  expect reading(tab, ".report h2") == "Snagged on a floating isle"
  expect tab.count(css(".earned")) == 0

  // The second isle's middle is 3,890 spans away, and it hangs from 490 down to 290.
  seen = [510.0, 470.0, 330.0, 270.0].map(y => map_color(tab, 3890.0, y, end: 5900.0))
  expect seen == ["#1c1436", "#96604f", "#96604f", "#1c1436"]
}

// The line is about a pixel wide, so this looks a pixel above and below too. Unlike the sky, it has
// plenty of red, which is what colors sort by.
fn is_on_route(tab: BrowserTab, x: F64, y: F64) -> Bool {
  [y - 4.0, y, y + 4.0].any(height => map_color(tab, x, height) > "#800000")
}

test "the map shows the glide that was flown, and not the weaver's" {
  tab = in_the_air()
  pull_for(tab, 400ms)
  wait_for_report(tab)

  // Six birds took it over the weaver's route, and then it sank under her climb.
  for (x, y) in [(252.0, 319.0), (377.0, 300.0), (520.0, 275.0)] {
    expect is_on_route(tab, x, y)
    expect not is_on_route(tab, x, y + 20.0) and not is_on_route(tab, x, y - 20.0)
  }
}

test "a crash on open sand, with carpet left, gets advice about birds" {
  set_time_limit(120s)
  tab = open_game(address: "/?sky=6")
  fly(tab, [156, 36, 12, 48, 288, 48])
  expect reading(tab, ".report h2, .scrap-size") == "Down in the sand | 45.4 of 52 rows"
  expect reading(tab, ".seals small").starts_with("32% of the way")
  expect reading(tab, ".summary")
    .ends_with("Birds take a moment to lift, so pull them in good time.")
}
