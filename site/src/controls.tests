import test_tabs { css, wait }
import ./playing { in_the_air, open_game, pull_for, reading }

with test_tabs

test "a paused flight waits, and then goes on to the same end" {
  set_time_limit(120s)
  tab = in_the_air()
  tab.press("p")
  wait(6s)
  expect reading(tab, "h2") == "Paused"
  tab.press("p")
  wait(6s)
  unpaused = in_the_air()
  wait(6s)
  expect reading(unpaused, ".summary").starts_with("3.9 seconds")
  expect reading(tab, ".report") == reading(unpaused, ".report")
}

test "starting over just after a crash mends the carpet, and no report follows" {
  tab = in_the_air()
  pull_for(tab, 400ms)
  wait(3800ms)
  if each(true, false) { tab.press("r") } else { tab.click("Start over") }
  wait(2s)
  expect reading(tab, "h2, .left") == "First Feathers | 24 of 24 rows"
  expect tab.is_focused("Take off")
}

test "reading the instructions pauses the flight" {
  tab = in_the_air()
  tab.press("h")
  tab.press("space")
  wait(6s)
  expect tab.is_visible("Birds give lift.")
  tab.press("escape")
  expect tab.is_focused("Fly on")
}

test "the instructions explain taking the thread, the ghost, challenges and the list of skies" {
  tab = open_game()
  tab.press("h")
  expect reading(tab, ".help p b")
    == "Practice the hard part. | Race your best. | Challenge a friend. | Collect the skies."
  expect tab.is_visible("Hide or show the ghost") and tab.is_visible("Take the thread")
}

test "the report waits for a dialog that was opened just after the crash, and hears shortcuts" {
  tab = in_the_air()
  wait(4s)
  tab.press("h")
  wait(3s)
  expect not tab.is_visible(css(".report"))
  tab.click("Close")
  expect tab.is_visible(css(".report"))
  tab.press("r")
  expect tab.is_focused("Take off")
}

test "no shortcut sets a flight going behind a dialog" {
  tab = in_the_air()
  tab.press(each("h", "s"))
  tab.press("p")
  wait(400ms)
  tab.press("escape")
  expect tab.is_focused("Fly on")
}

test "muting is remembered" {
  tab = open_game()
  tab.click("Mute")
  tab.reload()
  tab.click("Unmute")
  expect tab.is_visible("Mute")
}

test "M mutes and unmutes, without taking Space from the briefing or pausing a flight" {
  tab = open_game()
  tab.press("m")
  expect tab.is_visible("Unmute")
  tab.press("space")
  wait(400ms)
  expect tab.count(css(".notice")) == 0
  tab.press("m")
  expect tab.is_visible("Mute") and tab.count(css(".notice")) == 0
}
