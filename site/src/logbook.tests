import test_tabs { BrowserTab, css, wait }
import ./playing {
  fly, in_the_air, open_game, reading, result_a, store_seals, take_off_and_pull, wait_for_report,
}
import ./rules/samples { flight_a, flight_b }

with test_tabs

// It follows the weaver, and then wastes three knots on the way down to the garden.
const wasteful_in_the_second_sky = [264, 120, 12, 36, 24, 36, 24, 36, 384, 96, 84, 60]

fn seals_shown(tab: BrowserTab) -> List<Int> {
  tab.press("s")
  List.filled_by(6, index => tab.count(css(".sky-card:nth-child({index + 1}) .won")))
}

test "a landing is entered under its own sky, with just the seals that it earned" {
  set_time_limit(120s)
  tab = open_game(address: "/?sky=2")
  fly(tab, wasteful_in_the_second_sky)
  expect reading(tab, ".earned b") == "Land in the garden | Light every lantern"
  expect seals_shown(tab) == [0, 2, 0, 0, 0, 0]

  // The first lesson still hasn't been landed, so it's the one that's offered.
  later = open_game()
  expect reading(later, "h2") == "First Feathers" and seals_shown(later) == [0, 2, 0, 0, 0, 0]
}

test "a crash adds no seals, and takes none away" {
  tab = in_the_air()
  seals = each(0, 2)
  store_seals(tab, [(1, seals)])
  wait_for_report(tab)
  expect reading(tab, ".report h2") == "Stopped by a cliff"
  expect seals_shown(tab) == [seals, 0, 0, 0, 0, 0]
}

test "a landing keeps what another tab entered during the flight" {
  set_time_limit(120s)
  tab = open_game()
  take_off_and_pull(tab, flight_a)
  store_seals(tab, [(1, 1), (4, 2)], is_heard: false)
  wait_for_report(tab)
  expect seals_shown(tab) == [3, 0, 0, 2, 0, 0]
}

test "once every lesson has been landed, the page opens on the first wild sky" {
  tab = open_game(seals: List.filled_by(6, index => (index + 1, 1)))
  expect reading(tab, ".eyebrow") == "Test flight 7"
}

fn total_shown(tab: BrowserTab) -> Text {
  tab.click("Skies")
  total = reading(tab, ".total")
  tab.click("Close")
  total
}

test "a damaged logbook counts as empty and starts afresh, and the best still stands" {
  set_time_limit(120s)
  tab = open_game(address: "/?sky=1")
  fly(tab, flight_a)
  text = tab.stored(:local, "logbook") else panic("the seals were saved")
  tab.store(:local, "logbook", text[..text.size - 2])
  tab.reload()
  wait(400ms)
  expect total_shown(tab) == "0 seals in all" and reading(tab, ".best") == "Your best: {result_a}"
  fly(tab, flight_b)
  expect reading(tab, ".standing") == "Your best: {result_a}"
  tab.click("Fly again")
  expect total_shown(tab) == "2 seals in all"
}
