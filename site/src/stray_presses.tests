// A tap or a held key mustn't press a button that it was never meant for.
import test_tabs { BoundingBox, BrowserTab, css, role, wait }
import ./playing { in_the_air, open_game, reading }

with test_tabs

fn middle_of(box: BoundingBox) -> (F64, F64) { (box.x + box.width / 2.0, box.y + box.height / 2.0) }

test "a tap on the sky, where a watched flight's button stood before the pause, only flies on" {
  set_time_limit(120s)
  (width, height) = each((360, 640), (320, 568), (1024, 500))
  (button, then_shown) = each(("Let me try", "Take off"), ("Take the thread", "Paused"))
  tab = open_game(address: "/?sky=1", has_touch: true)
  tab.resize(width, height)
  tab.tap("Watch the weaver")
  wait(2600ms)
  (x, y) = middle_of(tab.bounding_box(button))
  tab.tap("Pause")
  expect reading(tab, "h2, .left") == "Paused | 22.8 of 24 rows"
  tab.finger_down(css(".sky"), x, y - tab.bounding_box(css(".sky")).y)
  tab.finger_up()
  expect reading(tab, ".notice p") == "This is the flight that your carpet was woven from."
  expect reading(tab, ".left") == "22.8 of 24 rows"
  wait(2s)
  expect reading(tab, ".left") == "20 of 24 rows"
  tab.tap(button)
  expect tab.is_visible(then_shown)
}

// Each way in which buttons can appear while a finger is down.
type Change = resuming | pausing | briefing | report | skies | help

fn lead_up_to(tab: BrowserTab, change: Change) {
  tab.visit("/?sky=1")
  match change {
    :resuming => {
      tab.click("Watch the weaver")
      tab.press("p")
    }
    :briefing => tab.click("Watch the weaver")
    :report => {
      tab.click("Take off")
      wait(4600ms)
    }
    :pausing | :skies | :help => tab.click("Take off")
  }
}

fn bring_about(tab: BrowserTab, change: Change) {
  match change {
    :resuming => if tab.is_visible("Paused") { tab.press("p") }
    :pausing => tab.press("p")
    :briefing => tab.press("r")
    :report => wait(600ms)
    :skies => tab.press("s")
    :help => tab.press("h")
  }
}

test "lifting a finger does nothing to whatever has appeared under it since it went down" {
  set_time_limit(480s)
  change =
    each(Change.resuming, Change.pausing, Change.briefing, Change.report, Change.skies, Change.help)
  tab = open_game(has_touch: true)
  tab.resize(740, 740)
  lead_up_to(tab, change)
  bring_about(tab, change)

  // The last place is outside any dialog, where a tap would close it.
  places = tab.bounding_boxes(css(".notice button, dialog button")).map(middle_of)
  for (x, y) in places.filter(((_, y)) => y < 720.0) + [(5.0, 300.0)] {
    lead_up_to(tab, change)
    tab.finger_down(css("main"), x, y)
    bring_about(tab, change)
    (shown, focused) = (tab.screen(), tab.texts(css("button:focus")))
    tab.finger_up()
    expect tab.screen() == shown
    expect tab.texts(css("button:focus")).all(button => focused.has(button))
  }
}

test "a tap on what was there works, and so do a key and a mouse after a touch that's interrupted" {
  set_time_limit(120s)
  tab = open_game(has_touch: true)
  tab.tap("Mute")
  expect tab.is_visible("Unmute")
  tab.tap("Skies")
  tab.tap(css(".by-number label"))
  expect tab.is_focused(css("#sky-number"))
  tab.finger_down(css(".atlas"), 30.0, 30.0)
  tab.cancel_touch()
  if each(true, false) { tab.press_in("Close", "enter") } else { tab.click("Close") }
  expect tab.is_focused("Take off")
}

test "clicking Skies while Space is held doesn't choose a sky, and so lose the flight" {
  tab = in_the_air()
  tab.key_down("space")
  wait(1s)
  tab.click("Skies")
  tab.key_repeat("space")
  tab.key_up("space")
  expect tab.is_visible("Choose a sky") and reading(tab, ".left") == "21 of 24 rows"
}

// Any key brings up the tooltip of the button that has the focus.
fn screen_without_tooltip(tab: BrowserTab) -> List<Text> {
  tips = tab.texts(role(:tooltip))
  tab.screen().lines().filter(line => not tips.has(line)).map(line => "{line}")
}

// Lets a key that's down repeat, and then lets it go.
fn is_unmoved_by_held(tab: BrowserTab, key: Str) -> Bool {
  before = screen_without_tooltip(tab)
  tab.key_repeat(key)
  tab.key_up(key)
  screen_without_tooltip(tab) == before
}

test "a key that was pulling presses no button that the focus moves to" {
  set_time_limit(120s)
  key = each("space", "enter")
  tab = in_the_air()
  tab.focus("Hold to pull")
  tab.key_down(key)
  tab.click(each("Skies", "Pause", "Start over", "Mute", "How to fly"))
  expect is_unmoved_by_held(tab, key)
}

test "holding Enter on a button presses it once, and not the one that comes after it" {
  set_time_limit(120s)
  tab = in_the_air()
  tab.focus(each("Skies", "Pause", "Start over", "Mute"))
  before = screen_without_tooltip(tab)
  tab.key_down("enter")
  expect screen_without_tooltip(tab) != before and is_unmoved_by_held(tab, "enter")
}
