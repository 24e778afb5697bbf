import test_tabs { css, wait }
import ./playing { open_game, pull_for, reading }

with test_tabs

test "the weaver flies her own flight whatever is pressed, and earns the player nothing" {
  set_time_limit(120s)
  tab = open_game()
  tab.click("Watch the weaver")
  pull_for(tab, 1s)
  expect reading(tab, ".left") == "24 of 24 rows"
  wait(20s)
  expect reading(tab, ".outlook, .left") == "Garden: glide in | 16 of 24 rows"
  wait(4s)
  expect tab.is_visible("Take off") and reading(tab, ".left") == "24 of 24 rows"
  tab.click("Skies")
  expect tab.is_visible("First Feathers, 0 of 3 seals")
}

test "stopping the weaver in the middle of a pull hands over a whole carpet" {
  tab = open_game()
  tab.click("Watch the weaver")
  wait(2800ms)
  expect tab.count(css(".pull.held")) == 1
  tab.click("Let me try")
  tab.click("Take off")
  wait(3s)
  expect reading(tab, ".left") == "24 of 24 rows"
}
