import test_tabs { BrowserTab, css, wait }
import ./playing {
  code_of, fly, fly_again, has_ghost, kept, open_game, reading, result_a, result_b, result_c,
  result_e, shows_ghost_route, take_off_and_pull, wait_for_report,
}
import ./rules/course { weave }
import ./rules/samples { by_turns, flight_a, flight_b, flight_c, flight_d, flight_e, landed }

type Rank = Int where 0 <= it <= 4

const worst_to_best = [flight_e, flight_d, flight_b, flight_a, flight_c]

test "the best is the best so far, in whatever order the landings come" (ranks: List<Rank>) {
  landings = worst_to_best.map(turns => landed(by_turns(turns)))
  var bests = Bests {}, highest = -1
  for rank in ranks {
    standing = bests.offer(landings[rank])
    expect standing == (if rank > highest { :new_best } else { :behind(landings[highest].score()) })
    highest = max(highest, rank)
    bests = from_lines(to_lines(bests)) else panic("any text can be read")
    expect bests.on(landings[0].attempt.course)?.score() == landings[highest].score()
  }
}

test "damage to one sky's flight leaves the others" {
  lines = "3 \{\"oops\n\nfour 00\n1 {code_of(flight_b)}\n2 {code_of(flight_d)}\n5"
  bests = from_lines(lines) else panic("any text can be read")
  expect [1, 2, 3, 4, 5].map(sky => bests.on(Frozen.of(weave(sky)))?.score().ticks)
    == [1253, none, none, none, none]
}

test "each landing's report says how it stands, and the briefing gives the best" with test_tabs {
  set_time_limit(240s)
  tab = open_game(address: "/?sky=1")
  expect tab.count(css(".best")) == 0
  fly(tab, flight_a)
  expect reading(tab, ".summary, .standing") == "{result_a}. Not a thread out of place. | New best"
  fly_again(tab, flight_b)
  expect reading(tab, ".summary, .standing")
    == "{result_b}. The carpet passes its test. | Your best: {result_a}"
  fly_again(tab, flight_c)
  expect reading(tab, ".summary").starts_with(result_c) and reading(tab, ".standing") == "New best"
  fly_again(tab, flight_c)
  expect reading(tab, ".standing") == "Your best: {result_c}"
  tab.reload()
  expect reading(tab, ".best") == "Your best: {result_c}"
  tab.click("Skies")
  tab.click("The Salt Lakes, 0 of 3 seals")
  expect tab.count(css(".best")) == 0
}

fn has_three_seals(tab: BrowserTab) -> Bool {
  tab.press("s")
  is_shown = tab.is_visible("First Feathers, 3 of 3 seals")
  tab.click("Close")
  is_shown
}

fn takes_off_with_a_ghost(tab: BrowserTab) -> Bool {
  tab.click("Take off")
  has_ghost(tab)
}

test "old seals outlast a worse best, and damage to it" with test_tabs {
  set_time_limit(120s)
  tab = open_game(address: "/?sky=1", seals: [(1, 3)])
  expect tab.count(css(".best")) == 0
  fly(tab, flight_b)
  expect reading(tab, ".standing") == "New best" and not has_ghost(tab) and has_three_seals(tab)
  tab.reload()
  expect reading(tab, ".best") == "Your best: {result_b}" and takes_off_with_a_ghost(tab)

  text = tab.stored(:local, "bests") else panic("a best was kept")
  for damaged in [text[..text.size - 4], text.replace("1 0090", "1 0091"), "\{]", ""] {
    tab.store(:local, "bests", damaged)
    tab.reload()
    expect tab.count(css(".best")) == 0 and has_three_seals(tab)
    expect not takes_off_with_a_ghost(tab)
  }
}

test "a crash is no best, and nor is the weaver's flight" with test_tabs {
  set_time_limit(120s)
  tab = open_game()
  fly(tab, [])
  expect tab.count(css(".standing")) == 0
  tab.click("Watch the weaver")
  wait(25s)
  expect tab.is_visible("Take off") and tab.stored(:local, "bests") is none
}

test "a landing is held against what another tab kept during the flight" with test_tabs {
  set_time_limit(120s)
  tab = open_game(address: "/?sky=1", bests: kept(flight_e))
  take_off_and_pull(tab, flight_b)
  elsewhere = kept(flight_a)
  tab.store(:local, "bests", elsewhere, is_heard: false)
  wait_for_report(tab)
  expect reading(tab, ".standing") == "Your best: {result_a}"
  expect tab.stored(:local, "bests") == elsewhere
}

test "a best that another tab keeps shows at once, and is the next ghost" with test_tabs {
  set_time_limit(120s)
  tab = open_game(address: "/?sky=1")
  tab.store(:local, "bests", kept(flight_b))
  expect reading(tab, ".best") == "Your best: {result_b}"
  fly(tab, [])
  expect shows_ghost_route(tab, flight_b)
}

test "two tabs that fly at once keep the better landing, though it comes first" with test_tabs {
  set_time_limit(120s)
  (first, second) = (open_game(), open_game())
  take_off_and_pull(first, flight_a)
  fly(second, flight_b)
  expect reading(first, ".standing") == "New best"
  expect reading(second, ".standing") == "Your best: {result_a}"
}

test "when storage is full, the old best and its seals stay saved, and the player is told"
    with test_tabs {
  set_time_limit(120s)
  tab = open_game(address: "/?sky=1", bests: kept(flight_e), seals: [(1, 2)])
  tab.set_storage_full(true)
  fly(tab, flight_a)
  expect tab.screen().contains("Your changes couldn't be saved on this device.")
  tab.reload()
  expect reading(tab, ".best") == "Your best: {result_e}"
  tab.click("Skies")
  expect tab.is_visible("First Feathers, 2 of 3 seals")
}
