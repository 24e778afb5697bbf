// How keys, the mouse and fingers pull the thread, and let go of it.
import test_tabs { css, wait }
import ./playing { in_the_air, open_game, pull_for, reading, take_off_and_pull }

with test_tabs

test "holding Space unravels the carpet and worsens its glide, and letting go stops that" {
  tab = in_the_air()
  expect reading(tab, ".gauges dd") == "8 rows of birds | Cliff: birds | 24 of 24 rows | 5.6 to 1"
  pull_for(tab, 1s)
  wait(400ms)
  expect reading(tab, ".gauges dd") == "5 rows of birds | Cliff: birds | 21 of 24 rows | 5.3 to 1"
}

test "the button and the sky pull too, until the pointer is let go anywhere" {
  tab = in_the_air()
  tab.point_at(css(each(".pull", ".sky")), 40.0, 20.0)
  tab.pointer_down()
  wait(1s)
  tab.point_at(css("h1"), 5.0, 5.0)
  tab.pointer_up()
  wait(1s)
  expect reading(tab, ".left") == "21 of 24 rows"
}

test "a right click neither takes off nor pulls, where a left click does both" {
  target = css(each(".pull", ".sky"))
  tab = open_game()
  tab.right_click(target)
  expect tab.is_visible("Take off")
  tab.click(target)
  wait(400ms)
  tab.right_click(target)
  wait(400ms)
  expect not tab.is_visible("Take off") and reading(tab, ".left") == "24 of 24 rows"
  tab.click(target)
  wait(400ms)
  expect reading(tab, ".left") == "23.8 of 24 rows"
}

test "no other key pulls, apart from Enter on the gold button" {
  tab = in_the_air()
  for key in ["enter", "a", "up", "shift"] { tab.press(key) }
  wait(400ms)
  expect reading(tab, ".left") == "24 of 24 rows"
  tab.focus("Hold to pull")
  tab.key_down("enter")
  wait(1s)
  tab.key_up("enter")
  wait(400ms)
  expect reading(tab, ".left") == "21 of 24 rows"
}

test "in the air, Space pulls even though a toolbar button has the focus" {
  tab = in_the_air()
  tab.click("Mute")
  pull_for(tab, 1s)
  expect tab.is_visible("Unmute") and reading(tab, ".left") == "21 of 24 rows"
}

test "a touch that's interrupted lets go" {
  tab = in_the_air()
  tab.finger_down(css(each(".pull", ".sky")), 40.0, 20.0)
  wait(1s)
  tab.cancel_touch()
  wait(1s)
  expect reading(tab, ".left") == "21 of 24 rows"
}

test "taps aren't saved up, so drumming on the button is no faster than holding it" {
  tab = in_the_air()
  for _ in 0..6 { tab.press("space") }
  wait(1s)
  expect reading(tab, ".left") == "23.8 of 24 rows"
}

test "a tap between two frames pulls one knot" {
  tab = in_the_air()
  tab.press("space")
  wait(1s)
  expect reading(tab, ".left") == "23.8 of 24 rows"
}

test "the thread is pulled until both the key and the pointer have let go" {
  tab = in_the_air()
  tab.key_down("space")
  tab.click("Hold to pull")
  wait(1s)
  expect reading(tab, ".left") == "21 of 24 rows"
}

test "the press that takes off costs no carpet, however long it's held" {
  tab = open_game()
  tab.focus("Hold to pull")
  tab.key_down("space")
  tab.key_repeat("space")
  wait(1s)
  expect not tab.is_visible("Take off") and reading(tab, ".left") == "24 of 24 rows"
}

test "the press that ends a pause costs no carpet, and nor does a tap just before the pause" {
  tab = in_the_air()
  tab.press("space")
  tab.press("p")
  tab.focus("Hold to pull")
  pull_for(tab, 1s)
  expect not tab.is_visible("Paused") and reading(tab, ".left") == "24 of 24 rows"
}

test "leaving the tab in the middle of a pull pauses the flight, and lets go" {
  tab = in_the_air()
  tab.key_down("space")
  wait(1s)
  tab.hide()
  wait(1m)
  tab.show()
  tab.click("Fly on")
  wait(1s)
  expect reading(tab, ".left") == "21 of 24 rows"
}

// A browser sends no pointerup until the last button is up, and reports any other as a move.
test "letting go of the main button stops the pull, though another is still held" {
  target = css(each(".pull", ".sky"))
  tab = in_the_air()
  tab.point_at(target, 40.0, 20.0)
  tab.pointer_down()
  wait(1s)
  tab.fire_event(target, "pointermove")
  wait(1s)
  expect reading(tab, ".left") == "21 of 24 rows"
}

test "Space ends a pause only as it comes up, and costs no carpet" {
  tab = open_game(address: "/?sky=1")
  take_off_and_pull(tab, [24])
  tab.press("p")
  tab.key_down("space")
  wait(1s)
  expect tab.is_visible("Paused")
  tab.key_up("space")
  wait(1s)
  expect tab.count(css(".notice")) == 0 and reading(tab, ".left") == "24 of 24 rows"
}
