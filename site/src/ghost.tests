import test_tabs { BrowserTab, css, wait }
import ./playing {
  fly, fly_again, has_ghost, kept, map_color, open_game, reading, result_a, shows_ghost_route,
  sky_color, take_off_and_pull,
}
import ./rules/samples { by_turns, flight_a, flight_b, flight_c, flight_d, landed }

with test_tabs

// Whether the small map has the ghost where flight A was after this many ticks.
fn is_on_small_map(tab: BrowserTab, ticks: Int) -> Bool {
  point = landed(by_turns(flight_a)).attempt.flight.route[ticks - 1]
  map_color(tab, F64(point.x) / 1000.0, F64(point.y) / 1000.0 + 20.0, map: ".progress") == "#8fbcff"
}

test "the first flight has no ghost, and a new best's report draws the ghost that it beat" {
  set_time_limit(180s)
  tab = open_game()
  fly(tab, flight_a)
  expect not has_ghost(tab) and tab.count(css(".ghosts")) == 0
  fly_again(tab, flight_c)
  expect reading(tab, ".standing, .ghosts") == "New best | the ghost's route"
  expect shows_ghost_route(tab, flight_a) and not shows_ghost_route(tab, flight_c)
  fly_again(tab, [])
  expect shows_ghost_route(tab, flight_c) and not shows_ghost_route(tab, flight_a)
}

test "the ghost climbs alone, and the player's flight is just what it is with no ghost" {
  set_time_limit(120s)
  (tab, alone) = (open_game(address: "/?sky=1", bests: kept(flight_a)), open_game(browser: "new"))
  fly(tab, [])
  fly(alone, [])
  expect has_ghost(tab) and not has_ghost(alone)
  expect reading(tab, ".report h2, .scrap-size") == "Stopped by a cliff | 24 of 24 rows"
  expect reading(tab, ".summary, .seals") == reading(alone, ".summary, .seals")

  // With the ghost hidden, the two maps are the same where the flights part.
  tab.press("g")
  wait(400ms)
  for x in 400..640 by 40 {
    for y in 170..300 by 12 {
      expect map_color(tab, F64(x), F64(y)) == map_color(alone, F64(x), F64(y))
    }
  }
}

test "the ghost is see-through, keeps time with the player, and pauses and starts over too" {
  set_time_limit(120s)
  tab = open_game(address: "/?sky=1", bests: kept(flight_a))
  tab.set_reduced_motion(true)
  for _ in 0..2 {
    take_off_and_pull(tab, [228])
    tab.press("p")
    wait(2s)
    expect is_on_small_map(tab, 228) and not is_on_small_map(tab, 300)

    // Its rider's robe is #fff3dc, some 25 spans over the carpet.
    robe = landed(by_turns(flight_a)).attempt.flight.route[227].y / 1000 + 25
    ghostly = sky_color(tab, 0, robe)
    tab.click("Hide the ghost")
    wait(400ms)
    expect sky_color(tab, 0, robe).g + 10 < ghostly.g < 0xf3 - 10
    expect not is_on_small_map(tab, 228)
    tab.click("Show the ghost")
    tab.press("r")
  }
}

test "a hidden ghost stays hidden, and its result is still given" {
  set_time_limit(120s)
  tab = open_game(address: "/?sky=1", bests: kept(flight_a))
  tab.press("g")
  tab.reload()
  expect reading(tab, ".best") == "Your best: {result_a}" and tab.is_visible("Show the ghost")
  fly(tab, [])
  expect not has_ghost(tab) and tab.count(css(".ghosts")) == 0
  expect not shows_ghost_route(tab, flight_a)
  tab.press("g")
  wait(400ms)
  expect has_ghost(tab) and shows_ghost_route(tab, flight_a)
}

test "there's no ghost while the weaver is watched, even after a pause" {
  tab = open_game(address: "/?sky=1", bests: kept(flight_a))
  fly(tab, [])
  tab.click("Watch the weaver")
  tab.press("p")
  tab.press("p")
  wait(400ms)
  expect not has_ghost(tab)
  tab.click("Let me try")
  tab.click("Take off")
  expect has_ghost(tab)
}

test "a ghost that lands first doesn't end the flight, and stays where it landed" {
  set_time_limit(120s)
  tab = open_game(address: "/?sky=1", bests: kept(flight_b))
  fly(tab, flight_d)
  spot = landed(by_turns(flight_b)).attempt.flight.glider
  expect reading(tab, ".summary").contains("22.47 seconds")
  expect map_color(tab, F64(spot.x) / 1000.0, F64(spot.y) / 1000.0, map: ".progress") == "#8fbcff"
}
