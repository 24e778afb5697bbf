import test_tabs { BrowserTab, css, role, wait }
import ./playing { in_the_air, open_game, pull_for, reading }

with test_tabs

test "a paused flight waits, and then goes on to the same end" {
  set_time_limit(120s)
  tab = in_the_air()
  tab.press("p")
  wait(6s)
  expect reading(tab, "h2") == "Paused"
  tab.press("p")
  wait(6s)
  unpaused = in_the_air()
  wait(6s)
  expect reading(unpaused, ".summary").starts_with("3.9 seconds")
  expect reading(tab, ".report") == reading(unpaused, ".report")
}

test "starting over just after a crash mends the carpet, and no report follows" {
  tab = in_the_air()
  pull_for(tab, 400ms)
  wait(3800ms)
  if each(true, false) { tab.press("r") } else { tab.click("Start over") }
  wait(2s)
  expect reading(tab, "h2, .left") == "First Feathers | 24 of 24 rows"
  expect tab.is_focused("Take off")
}

test "in the air, Space pulls even though a toolbar button has the focus" {
  tab = in_the_air()
  tab.click("Mute")
  pull_for(tab, 1s)
  expect tab.is_visible("Unmute") and reading(tab, ".left") == "21 of 24 rows"
}

test "reading the instructions pauses the flight" {
  tab = in_the_air()
  tab.press("h")
  tab.press("space")
  wait(6s)
  expect tab.is_visible("Birds give lift.")
  tab.press("escape")
  expect tab.is_focused("Fly on")
}

test "the instructions explain taking the thread, the ghost, challenges and the list of skies" {
  tab = open_game()
  tab.press("h")
  expect reading(tab, ".help p b")
    == "Practice the hard part. | Race your best. | Challenge a friend. | Collect the skies."
  expect tab.is_visible("Hide or show the ghost") and tab.is_visible("Take the thread")
}

test "the report waits for a dialog that was opened just after the crash, and hears shortcuts" {
  tab = in_the_air()
  wait(4s)
  tab.press("h")
  wait(3s)
  expect not tab.is_visible(css(".report"))
  tab.click("Close")
  expect tab.is_visible(css(".report"))
  tab.press("r")
  expect tab.is_focused("Take off")
}

test "nothing that's clicked at random breaks the page" {
  set_time_limit(120s)
  open_game().run_random_steps(40)
}

test "no shortcut sets a flight going behind a dialog" {
  tab = in_the_air()
  tab.press(each("h", "s"))
  tab.press("p")
  wait(400ms)
  tab.press("escape")
  expect tab.is_focused("Fly on")
}

test "clicking Skies while Space is held doesn't choose a sky, and so lose the flight" {
  tab = in_the_air()
  tab.key_down("space")
  wait(1s)
  tab.click("Skies")
  tab.key_repeat("space")
  tab.key_up("space")
  expect tab.is_visible("Choose a sky") and reading(tab, ".left") == "21 of 24 rows"
}

// Any key brings up the tooltip of the button that has the focus.
fn screen_without_tooltip(tab: BrowserTab) -> List<Text> {
  tips = tab.texts(role(:tooltip))
  tab.screen().lines().filter(line => not tips.has(line)).map(line => "{line}")
}

// Lets a key that's down repeat, and then lets it go.
fn is_unmoved_by_held(tab: BrowserTab, key: Str) -> Bool {
  before = screen_without_tooltip(tab)
  tab.key_repeat(key)
  tab.key_up(key)
  screen_without_tooltip(tab) == before
}

test "a key that was pulling presses no button that the focus moves to" {
  set_time_limit(120s)
  key = each("space", "enter")
  tab = in_the_air()
  tab.focus("Hold to pull")
  tab.key_down(key)
  tab.click(each("Skies", "Pause", "Start over", "Mute", "How to fly"))
  expect is_unmoved_by_held(tab, key)
}

test "holding Enter on a button presses it once, and not the one that comes after it" {
  set_time_limit(120s)
  tab = in_the_air()
  tab.focus(each("Skies", "Pause", "Start over", "Mute"))
  before = screen_without_tooltip(tab)
  tab.key_down("enter")
  expect screen_without_tooltip(tab) != before and is_unmoved_by_held(tab, "enter")
}

test "M mutes and unmutes, without taking Space from the briefing or pausing a flight" {
  tab = open_game()
  tab.press("m")
  expect tab.is_visible("Unmute")
  tab.press("space")
  wait(400ms)
  expect tab.count(css(".notice")) == 0
  tab.press("m")
  expect tab.is_visible("Mute") and tab.count(css(".notice")) == 0
}
