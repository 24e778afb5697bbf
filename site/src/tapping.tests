import test_tabs { BoundingBox, BrowserTab, css, wait }
import ./playing { open_phone, reading }

with test_tabs

fn finger_down_on_the_sky(tab: BrowserTab, place: BoundingBox) {
  sky = tab.bounding_box(css(".sky"))
  (x, y) = (place.x + place.width / 2.0, place.y + place.height / 2.0)
  tab.finger_down(css(".sky"), x - sky.x, y - sky.y)
}

test "a tap on the sky, where a watched flight's button stood before the pause, only flies on" {
  set_time_limit(120s)
  (width, height) = each((360, 640), (320, 568), (1024, 500))
  (button, then_shown) = each(("Let me try", "Take off"), ("Take the thread", "Paused"))
  tab = open_phone("/?sky=1", "")
  tab.resize(width, height)
  tab.tap("Watch the weaver")
  wait(2600ms)
  place = tab.bounding_box(button)
  tab.tap("Pause")
  expect reading(tab, "h2, .left") == "Paused | 22.8 of 24 rows"
  finger_down_on_the_sky(tab, place)
  tab.finger_up()
  expect reading(tab, ".notice p") == "This is the flight that your carpet was woven from."
  expect reading(tab, ".left") == "22.8 of 24 rows"
  wait(2s)
  expect reading(tab, ".left") == "20 of 24 rows"
  tab.tap(button)
  expect tab.is_visible(then_shown)
}
