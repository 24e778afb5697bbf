import test_tabs { css, wait }
import ./playing { in_the_air, land_the_first_sky, open_game, pull_for, reading }

with test_tabs

test "a landing leads on to the next sky, and is remembered" {
  set_time_limit(120s)
  tab = in_the_air()
  land_the_first_sky(tab)
  tab.click("Next sky")
  expect reading(tab, "h2, .stripe") == "The Salt Lakes | 4 rows of arrows"
  tab.visit("/")
  tab.reload()
  expect reading(tab, "h2") == "The Salt Lakes"
  tab.click("Skies")
  expect tab.is_visible("First Feathers, 3 of 3 seals") and tab.count(css(".won")) == 3
}

test "a wild sky has an address that gives a friend the same carpet" {
  tab = open_game()
  tab.click("Skies")
  tab.click("Fly a wild sky")
  expect reading(tab, ".notice p").contains("A wild sky.")
  friend = open_game(address: tab.address())
  expect reading(friend, ".eyebrow, h2, dd") == reading(tab, ".eyebrow, h2, dd")
}

test "an address that names no sky opens the first" {
  tab = open_game(address: "/?sky={each("0", "1000", "two")}")
  expect reading(tab, "h2") == "First Feathers"
}

test "opening the skies pauses a flight, and choosing one abandons it" {
  tab = in_the_air()
  pull_for(tab, 1s)
  tab.click("Skies")
  wait(6s)
  tab.click("Close")
  expect tab.is_focused("Fly on") and reading(tab, ".left") == "21 of 24 rows"
  tab.click("Skies")
  tab.click("Squall Country, 0 of 3 seals")
  expect tab.is_focused("Take off")
  expect reading(tab, ".stripe, .outlook") == "4 rows of knots | Squall: knots"
}
