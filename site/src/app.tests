import test_tabs { css, open_tab, wait }

with test_tabs

test "holding Space unravels the carpet, and letting go stops it" {
  tab = open_tab("/")
  tab.set_frame_rate(10)
  tab.click("Take off")
  wait(1s)
  expect tab.texts(css(".knots")) == ["120 knots"]
  tab.key_down("space")
  wait(1s)
  tab.key_up("space")
  wait(1s)
  expect tab.texts(css(".knots")) == ["105 knots"]
}
