import test_tabs { BrowserTab, css, wait }
import ./playing {
  challenge_address, code_of, fly, fly_again, has_ghost, kept, open_game, outcome, reading,
  result_a, result_b, result_d, result_e, shows_ghost_route, wait_for_report,
}
import ./rules/samples { drumming, flight_a, flight_b, flight_d, flight_e, landed }

with test_tabs

// Returns the copied link's address, without its origin.
fn challenge_a_friend(tab: BrowserTab) -> Text {
  tab.click("Challenge a friend")
  link = tab.copied() else panic("nothing was copied")
  expect tab.value("Challenge link") == link and reading(tab, ".invitation span") == "Copied"
  expect link.starts_with("http") and link.size < 2000
  "/?{link.cut('?').1 else ""}"
}

fn all_saved(tab: BrowserTab) -> List<(Text, Text?)> {
  tab.stored_keys(:local).map(key => (key, tab.stored(:local, key)))
}

test "the link is to the flight that's reported, and watching it earns a friend nothing" {
  set_time_limit(120s)
  tab = open_game(address: "/?sky=1", bests: kept(flight_a))
  fly(tab, flight_d)
  address = challenge_a_friend(tab)
  expect address == challenge_address(flight_d) and tab.address() == "/?sky=1"
  tab.close()

  friend = open_game(address: address, browser: "friend")
  expect reading(friend, ".challenge, .best") == "The challenge: {result_d}"
  friend.click("Watch the challenge")
  friend.press("space")
  wait(22s)
  expect reading(friend, ".outlook, .left") == "Garden: glide in | 14.4 of 24 rows"
  expect friend.is_visible("Let me try") and not has_ghost(friend)
  wait(3s)
  expect reading(friend, ".challenge, .best") == "The challenge: {result_d}"
  expect all_saved(friend).is_empty()
}

test "a challenge is lost, tied or won, and lasts until a sky is chosen" {
  set_time_limit(240s)
  tab = open_game(address: challenge_address(flight_d))
  fly(tab, flight_e)
  expect reading(tab, ".summary").starts_with(result_e)
  expect reading(tab, ".verdict, .standing") == "You lost. The challenge: {result_d} | New best"
  tab.reload()
  wait(400ms)
  expect reading(tab, ".challenge, .best") == "The challenge: {result_d} | Your best: {result_e}"
  fly(tab, flight_d)
  expect reading(tab, ".verdict b, .standing") == "You tied. | New best"
  fly_again(tab, flight_b)
  expect reading(tab, ".verdict b, .standing") == "You won! | New best"

  tab.press("s")
  tab.click("First Feathers, 2 of 3 seals")
  expect reading(tab, ".challenge, .best") == "Your best: {result_b}" and tab.address() == "/?sky=1"
  fly(tab, [])
  expect shows_ghost_route(tab, flight_b) and tab.count(css(".verdict")) == 0
}

test "the challenge is the ghost in place of a better best, and a crash loses to it" {
  set_time_limit(120s)
  tab = open_game(address: challenge_address(flight_d), bests: kept(flight_b))
  fly(tab, [])
  expect reading(tab, ".verdict b") == "You lost." and not tab.is_visible("Challenge a friend")
  expect shows_ghost_route(tab, flight_d) and not shows_ghost_route(tab, flight_b)
}

test "a link whose flight crashes in its sky opens that sky with no ghost" {
  set_time_limit(120s)
  tab = open_game(address: challenge_address(flight_d, sky: "2"))
  expect reading(tab, "h2, .challenge")
    == "The Salt Lakes | The challenge in this link couldn't be used."
  expect not tab.is_visible("Watch the challenge") and all_saved(tab).is_empty()
  fly(tab, [])
  expect tab.is_visible(css(".report")) and not has_ghost(tab) and tab.count(css(".verdict")) == 0
}

test "a link that can't be read, or names no sky, opens as it would with no challenge" {
  set_time_limit(120s)
  code = code_of(flight_d)
  tab = open_game(address: "/?sky=1", bests: kept(flight_a))
  saved = all_saved(tab)
  for query in [
    "sky=1&challenge={"z%9_~".repeat(1000)}",
    "sky=1&challenge={"0".repeat(5000)}",
    "sky=1&challenge={code[..code.size - 4]}",
    "sky=1&challenge=",
    "sky=0&challenge={code}",
    "challenge={code}",
  ] {
    tab.visit("/?{query}")
    expect reading(tab, "h2, .challenge, .best")
      == "First Feathers | The challenge in this link couldn't be used. | Your best: {result_a}"
    expect all_saved(tab) == saved
  }

  wait(400ms)
  fly(tab, [])
  expect shows_ghost_route(tab, flight_a)
  tab.press("s")
  tab.click("First Feathers, 0 of 3 seals")
  expect tab.count(css(".challenge")) == 0
}

// The time of a frame after which exactly this many ticks have been flown, at 100 frames a second.
fn frame_after(ticks: Int) -> Duration { 10ms * (ticks * 5 / 3 + 1) }

// Taps in every fifth tick. The frames are made short 400 ms before, and long again afterward.
fn drum(tab: BrowserTab, now: Int, from: Int) {
  wait(frame_after(from) - frame_after(now) - 400ms)
  tab.set_frame_rate(100)
  wait(400ms)
  for tick in from..from + 100 by 5 {
    tab.press("space")
    wait(frame_after(tick + 5) - frame_after(tick))
  }

  tab.set_frame_rate(5)
}

test "the link to a flight of single taps has each knot in its tick" {
  set_time_limit(240s)
  tab = open_game()
  tab.click("Take off")
  wait(frame_after(0))
  drum(tab, 0, 132)
  drum(tab, 232, 732)
  wait_for_report(tab)
  expect reading(tab, ".scrap-size") == "16 of 24 rows"
  expect challenge_a_friend(tab) == "/?sky=1&challenge={landed(drumming()).code()}"
  expect tab.address() == "/"
}

test "the next sky has no challenge, verdict or ghost left over from this one" {
  set_time_limit(120s)
  tab = open_game(address: challenge_address(flight_d))
  fly(tab, flight_a)
  tab.click("Next sky")
  expect reading(tab, "h2, .challenge") == "The Salt Lakes" and tab.address() == "/?sky=2"
  fly(tab, [])
  expect outcome(tab).starts_with("Into the lake, 7.4 seconds, 23% of the way, 2 of 8 lit")
  expect tab.count(css(".verdict, .ghosts")) == 0 and not has_ghost(tab)
}
