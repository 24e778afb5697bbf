import test_tabs { BrowserTab, TestColor, css, wait }
import ./paint/dyes { dye_of }
import ./playing {
  challenge_address, fly_again, has_ghost, kept, map_color, open_game, outcome, pull_by_turns,
  pull_for, reading, result_a, result_d, result_e, shows_ghost_route, sky_color, time_of,
  wait_for_report, watch,
}
import ./rules/course { weave }
import ./rules/samples { by_turns, flight_a, flight_b, flight_d, flight_e, landed }

with test_tabs

fn glide_to_the_end(tab: BrowserTab) {
  tab.click("Fly on")
  wait_for_report(tab)
}

fn buttons(tab: BrowserTab) -> Text { reading(tab, ".report button") }

test "the flight pauses where the thread is taken, and its report runs from take-off" {
  set_time_limit(120s)
  tab = open_game()
  watch(tab, 480)
  tab.click("Take the thread")
  wait(6s)
  expect reading(tab, "h2, .left") == "Paused | 20 of 24 rows" and tab.is_focused("Fly on")
  glide_to_the_end(tab)
  expect outcome(tab)
    == "Stopped by a cliff, 13.6 seconds, 69% of the way, 5 of 8 lit, 20 of 24 rows"
  expect reading(tab, ".spent") == "4 rows of birds" and not has_ghost(tab)

  // The map has the birds that she spent, long before the thread was taken.
  point = weave(1).weavers_flight.route[160]
  expect map_color(tab, F64(point.x) / 1000.0, F64(point.y) / 1000.0) == dye_of(:bird).thread
  tab.click("Fly again")
  expect tab.is_visible("Take off") and reading(tab, ".left") == "24 of 24 rows"
}

test "her pull stops, and Space resumes without pulling though it's kept held" {
  set_time_limit(120s)
  tab = open_game()
  watch(tab, 156)
  expect tab.count(css(".pull.held")) == 1
  tab.press("t")
  expect tab.count(css(".pull.held")) == 0 and tab.is_focused("Fly on")
  tab.key_down("space")
  tab.key_repeat("space")
  wait_for_report(tab)
  tab.key_up("space")
  expect outcome(tab).starts_with("Stopped by a cliff, 4.0 seconds")
  expect reading(tab, ".scrap-size") == "22.8 of 24 rows"
}

test "while the taken flight is paused, Space is left to any other button that has the focus" {
  tab = open_game()
  watch(tab, 12)
  tab.press("t")
  tab.focus("Mute")
  tab.press("space")
  expect tab.is_visible("Unmute") and tab.is_visible("Paused")
}

test "T works while the watched flight is paused, and then the player's presses pull" {
  set_time_limit(120s)
  tab = open_game()
  watch(tab, 600)
  tab.press("p")
  tab.focus("Mute")
  tab.press("t")
  expect tab.is_focused("Fly on")
  tab.click("Fly on")

  // As in any flight of the player's, Space pulls though a button has the focus.
  tab.focus("Mute")
  pull_for(tab, 400ms)
  wait_for_report(tab)
  expect outcome(tab)
    == "Down in the sand, 13.9 seconds, 71% of the way, 6 of 8 lit, 18.8 of 24 rows"
}

test "her shelter carries over, and gets the carpet through the rain" {
  set_time_limit(120s)
  tab = open_game(address: "/?sky=3")
  watch(tab, 312)
  tab.press("t")
  glide_to_the_end(tab)
  expect outcome(tab).starts_with("Stopped by a cliff, 8.3 seconds")
  expect reading(tab, ".scrap-size") == "27.4 of 32 rows"
}

test "a press that began while the flight was watched doesn't pull once it's taken" {
  tab = open_game()
  watch(tab, 12)
  tab.finger_down(css(".pull"), 20.0, 10.0)
  tab.key_down("space")
  tab.press("t")
  tab.key_repeat("space")
  expect tab.is_visible("Paused")
  tab.press("p")
  tab.key_repeat("space")
  wait(1s)
  expect not tab.is_visible("Paused") and reading(tab, ".left") == "24 of 24 rows"
}

test "T does nothing at the briefing, or in a flight that's already the player's" {
  tab = open_game()
  briefing = tab.screen()
  tab.press("t")
  expect tab.screen() == briefing
  if each(true, false) {
    tab.click("Take off")
  } else {
    watch(tab, 12)
    tab.press("t")
    tab.click("Fly on")
  }

  tab.key_down("space")
  wait(400ms)
  tab.press("t")
  wait(600ms)
  expect tab.count(css(".notice")) == 0 and reading(tab, ".left") == "21 of 24 rows"
}

test "once the weaver has touched down T does nothing, and the briefing comes back" {
  set_time_limit(120s)
  tab = open_game()
  watch(tab, weave(1).weavers_flight.ticks() - 1)
  expect not tab.is_disabled("Take the thread")
  wait(200ms)
  tab.press("t")
  expect tab.is_disabled("Take the thread") and not tab.is_visible("Paused")
  wait(1200ms)
  expect tab.is_visible("Take off") and tab.stored_keys(:local).is_empty()
}

// Whether hiding the ghost changes the sky at this height, just behind the paused rider. A carpet
// is drawn there from its own height to some 18 spans above.
fn is_ghost_seen_at(tab: BrowserTab, height: Int) -> Bool {
  tab.set_reduced_motion(true)
  var colors = List<TestColor>()
  for _ in 0..2 {
    wait(400ms)
    colors.push(sky_color(tab, -25, height))
    tab.press("g")
  }

  colors[0] != colors[1]
}

fn fly_on_and_pause(tab: BrowserTab, ticks: Int) {
  tab.click("Fly on")
  wait(time_of(ticks))
  tab.press("p")
}

test "a challenge that's taken over goes on as the ghost, and a crash loses to it" {
  set_time_limit(120s)
  tab = open_game(address: challenge_address(flight_d), bests: kept(flight_b))
  watch(tab, 360, whom: "the challenge")
  expect not has_ghost(tab)
  tab.click("Take the thread")
  expect has_ghost(tab) and reading(tab, ".left") == "19.8 of 24 rows"

  // The ghost is behind the player until tick 780. By tick 816 it has climbed to 370 spans.
  fly_on_and_pause(tab, 420)
  expect not is_ghost_seen_at(tab, 352) and not is_ghost_seen_at(tab, 316)
  fly_on_and_pause(tab, 36)
  expect is_ghost_seen_at(tab, 372)
  glide_to_the_end(tab)
  expect outcome(tab).starts_with("Stopped by a cliff, 13.6 seconds")
  expect outcome(tab).ends_with("6 of 8 lit, 19.8 of 24 rows")
  expect reading(tab, ".verdict") == "You lost. The challenge: {result_d}"

  // The player's route covers the ghost's until they part.
  expect shows_ghost_route(tab, flight_d, at: [900, 1000])
  expect not shows_ghost_route(tab, flight_b, at: [1000])
}

test "the best joins in as far along as the flight is, and starts over with the player" {
  set_time_limit(120s)
  tab = open_game(address: "/?sky=1", bests: kept(flight_a))
  watch(tab, 480)
  expect not has_ghost(tab)
  tab.press("t")

  // A was at 302 spans then, and the weaver at 325.
  expect is_ghost_seen_at(tab, 311) and not is_ghost_seen_at(tab, 292)
  tab.press("r")
  tab.click("Take off")
  expect has_ghost(tab) and reading(tab, ".left") == "24 of 24 rows"
  wait(time_of(228))
  tab.press("p")
  expect is_ghost_seen_at(tab, landed(by_turns(flight_a)).attempt.flight.route[227].y / 1000 + 4)
}

test "taking the thread as the weaver glides in saves no seals and no best" {
  set_time_limit(120s)
  tab = open_game()
  watch(tab, 1200)
  tab.press("t")
  glide_to_the_end(tab)
  expect reading(tab, ".report h2") == "Safely down in the garden"
    and tab.count(css(".earned")) == 3
  expect reading(tab, ".standing") == "You took the thread, so this isn't saved."
  expect tab.stored_keys(:local).is_empty()
  expect tab.count(css(".verdict")) == 0 and buttons(tab) == "Fly again | Next sky"

  // The next flight is the player's own again.
  fly_again(tab, flight_e)
  expect reading(tab, ".standing") == "New best"
  tab.press("s")
  expect tab.is_visible("First Feathers, 2 of 3 seals")
}

test "a taken landing doesn't tie with an equal challenge, or replace a worse best" {
  set_time_limit(120s)
  tab = open_game(address: challenge_address(flight_d), bests: kept(flight_e))
  watch(tab, 360, whom: "the challenge")
  tab.press("t")
  tab.click("Fly on")

  // This is the rest of D.
  pull_by_turns(tab, [420, 108])
  wait_for_report(tab)
  expect reading(tab, ".summary").starts_with(result_d)
    and reading(tab, ".verdict b") == "Practice doesn't count."
  expect reading(tab, ".standing")
    == "You took the thread, so this isn't saved. Your best: {result_e}"
  expect tab.stored_keys(:local) == ["bests"] and tab.stored(:local, "bests") == kept(flight_e)
  expect buttons(tab) == "Fly again | Next sky"

  // The best that it gives is the one that's kept now, even if that's another tab's.
  tab.store(:local, "bests", kept(flight_a))
  expect reading(tab, ".standing").ends_with("Your best: {result_a}")
}

test "the weaver's landing doesn't win a challenge for whoever takes it, but their own does" {
  set_time_limit(120s)
  tab = open_game(address: challenge_address(flight_d))
  watch(tab, 1200)
  tab.press("t")
  glide_to_the_end(tab)
  expect reading(tab, ".summary").starts_with("3 seals, 16 rows left, 22.22 seconds.")
  expect reading(tab, ".verdict") == "Practice doesn't count. The challenge: {result_d}"
  expect reading(tab, ".standing") == "You took the thread, so this isn't saved."
  expect buttons(tab) == "Fly again | Next sky"

  fly_again(tab, flight_a)
  expect reading(tab, ".verdict b, .standing") == "You won! | New best"
  expect buttons(tab) == "Challenge a friend | Fly again | Next sky"
}

test "a challenge that's taken as it glides in is practice, whether it ends the same or worse" {
  set_time_limit(120s)
  (challenge, challenges_result, pull, result) = each(
    (flight_d, result_d, 0ms, result_d),
    (flight_a, result_a, 200ms, "2 seals, 15.6 rows left, 22.27 seconds"),
  )
  tab = open_game(address: challenge_address(challenge))
  watch(tab, 1200, whom: "the challenge")
  tab.press("t")
  tab.click("Fly on")
  if pull > 0ms { pull_for(tab, pull) }
  wait_for_report(tab)
  expect reading(tab, ".summary").starts_with(result)
  expect reading(tab, ".verdict") == "Practice doesn't count. The challenge: {challenges_result}"
  expect buttons(tab) == "Fly again | Next sky"
}
