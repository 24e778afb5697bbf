import test_tabs { BrowserTab, css, wait }
import ./playing { open_game, pull_for, reading, sky_color }
import ./rules/course { weave }

with test_tabs

test "the weaver flies her own flight whatever is pressed, and earns the player nothing" {
  set_time_limit(120s)
  tab = open_game()
  tab.click("Watch the weaver")
  pull_for(tab, 1s)
  expect reading(tab, ".left") == "24 of 24 rows"
  wait(20s)
  expect reading(tab, ".outlook, .left") == "Garden: glide in | 16 of 24 rows"
  wait(4s)
  expect tab.is_visible("Take off") and reading(tab, ".left") == "24 of 24 rows"
  tab.click("Skies")
  expect tab.is_visible("First Feathers, 0 of 3 seals")
}

test "stopping the weaver in the middle of a pull hands over a whole carpet" {
  tab = open_game()
  tab.click("Watch the weaver")
  wait(2800ms)
  expect tab.count(css(".pull.held")) == 1
  tab.click("Let me try")
  tab.click("Take off")
  wait(3s)
  expect reading(tab, ".left") == "24 of 24 rows"
}

fn brightness_at(tab: BrowserTab, x: Int, y: Int) -> Int {
  color = sky_color(tab, x, y)
  color.r + color.g + color.b
}

test "a squall's rain starts and stops where its wind does" {
  squall = weave(3).land.features[0]
  (from, to) = (squall.from / 1000, squall.to / 1000)
  tab = open_game(address: "/?sky=3")
  expect brightness_at(tab, from - 4, 400) > brightness_at(tab, from + 4, 400) + 100
  expect brightness_at(tab, to + 4, 400) > brightness_at(tab, to - 4, 400) + 100
}

test "a cliff is drawn as high as it is" {
  height = weave(1).land.ground_at(700_000) / 1000
  tab = open_game()

  // At dawn, the ground's edge is lit in #ffd9a6.
  expect brightness_at(tab, 700, height) == 0xff + 0xd9 + 0xa6
}

test "an isle is drawn where its rock is" {
  tab = open_game(address: "/?sky=5")

  // Its tip is at (730, 290), and 110 spans above that it reaches from 637 to 823. At dusk its left
  // side is #80507a, and the rest is in shadow.
  expect brightness_at(tab, 643, 400) == 0x80 + 0x50 + 0x7a
  expect brightness_at(tab, 631, 400) != 0x80 + 0x50 + 0x7a
  expect brightness_at(tab, 829, 400) > brightness_at(tab, 817, 400) + 100
  expect brightness_at(tab, 730, 284) > brightness_at(tab, 730, 302) + 50
}
