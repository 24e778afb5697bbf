import test_tabs { css, wait }
import ./playing {
  code_of, fly, in_the_air, open_game, pull_for, reading, result_a, wait_for_report, watch,
}
import ./rules/samples { flight_a }

with test_tabs

test "a landing leads on to the next sky, and is remembered" {
  set_time_limit(120s)
  tab = open_game()
  fly(tab, flight_a)
  tab.click("Next sky")
  expect reading(tab, "h2, .stripe") == "The Salt Lakes | 4 rows of arrows"
  tab.visit("/")
  tab.reload()
  expect reading(tab, "h2") == "The Salt Lakes"
  tab.click("Skies")
  expect tab.is_visible("First Feathers, 3 of 3 seals") and tab.count(css(".won")) == 3
}

test "a wild sky has an address that gives a friend the same carpet" {
  tab = open_game()
  tab.click("Skies")
  tab.click("Fly a wild sky")
  expect reading(tab, ".notice p").contains("A wild sky.")
  friend = open_game(address: tab.address())
  expect reading(friend, ".eyebrow, h2, dd") == reading(tab, ".eyebrow, h2, dd")
}

test "an address that names no sky opens the first" {
  tab = open_game(address: "/?sky={each("0", "1000", "two")}")
  expect reading(tab, "h2") == "First Feathers"
}

test "opening the skies pauses a flight, and choosing one abandons it" {
  tab = in_the_air()
  pull_for(tab, 1s)
  tab.click("Skies")
  wait(6s)
  tab.click("Close")
  expect tab.is_focused("Fly on") and reading(tab, ".left") == "21 of 24 rows"
  tab.click("Skies")
  tab.click("Squall Country, 0 of 3 seals")
  expect tab.is_focused("Take off")
  expect reading(tab, ".stripe, .outlook") == "4 rows of knots | Squall: knots"
}

test "the wild skies that were landed are listed in order, and every seal is counted" {
  tab = open_game(seals: List.filled_by(7, index => (index + 1, 1)) + [(42, 3), (9, 2)])
  expect reading(tab, ".eyebrow") == "Test flight 8" and tab.address() == "/"
  tab.click("Skies")
  expect reading(tab, ".total") == "12 seals in all"
  expect reading(tab, ".wild td:nth-child(1), .wild .link")
    == "7 | The Singing Dunes | 9 | The Whispering Passage | 42 | The Saffron Dunes"
  expect [2, 3, 4].map(row => tab.count(css(".wild [aria-rowindex='{row}'] .won"))) == [1, 2, 3]
  tab.click("The Saffron Dunes")
  expect reading(tab, ".eyebrow") == "Test flight 42" and tab.address() == "/?sky=42"
}

test "a new browser has no seals, and no wild skies to list" {
  tab = open_game()
  tab.click("Skies")
  expect reading(tab, ".total") == "0 seals in all" and tab.count(css(".wild")) == 0
}

test "a sky is opened by its number, and anything else leaves the paused flight alone" {
  tab = in_the_air()
  pull_for(tab, 1s)
  tab.click("Skies")
  for typed in ["0", "1000", "4.5", "", "rgp"] {
    tab.type("Sky number", typed)
    expect not tab.is_visible(css("#refusal"))
    tab.click("Go")
    expect reading(tab, "#refusal") == "Enter a whole number from 1 to 999."
  }

  tab.click("Close")
  expect tab.is_focused("Fly on") and reading(tab, ".left") == "21 of 24 rows"
  expect tab.address() == "/"
  tab.click("Skies")
  tab.type("Sky number", "999")
  tab.press("enter")
  expect reading(tab, ".eyebrow") == "Test flight 999" and tab.address() == "/?sky=999"
  expect tab.is_focused("Take off")
}

test "with every sky landed and a best in each, the first opens, and the last can be reached" {
  set_time_limit(120s)
  code = code_of(flight_a)
  tab = open_game(
    bests: List.filled_by(999, index => "{index + 1} {code}").join("\n"),
    seals: List.filled_by(999, index => (999 - index, 2)),
  )
  expect reading(tab, ".eyebrow, .best") == "Test flight 1 | Your best: {result_a}"
  tab.click("Skies")
  expect reading(tab, ".total") == "1,998 seals in all"
  tab.scroll_by(css(".wild"), 0.0, 100_000.0)
  wait(1s)
  expect tab.texts(css(".wild td:nth-child(1)")).last() == "999"
}

test "the last sky leads on to the first" {
  set_time_limit(120s)
  tab = open_game(address: "/?sky=999")
  watch(tab, 1800)
  tab.click("Take the thread")
  tab.click("Fly on")
  wait_for_report(tab)
  expect reading(tab, ".summary").starts_with("3 seals, 20.4 rows left, 32.72 seconds.")
  tab.click("Next sky")
  expect reading(tab, "h2") == "First Feathers" and tab.address() == "/?sky=1"
  expect tab.stored_keys(:local).is_empty()
}
