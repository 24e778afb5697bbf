import test_tabs { BrowserTab, css, open_blank_tab }
import ./playing { open_game, wait_for_report }

with test_tabs

fn is_in_sight(tab: BrowserTab, selector: Str, width: Int, height: Int) -> Bool {
  tab.bounding_boxes(css(selector))
    .all(box => 0.0 <= box.x <= F64(width) - box.width and 0.0 <= box.y <= F64(height) - box.height)
}

test "each notice and dialog opens with its heading and its focused button in sight" {
  set_time_limit(120s)
  (width, height) = each((320, 568), (360, 640), (568, 320), (740, 360), (1024, 500))
  tab = open_game()
  tab.resize(width, height)
  expect is_in_sight(tab, ".notice, .pull", width, height)
  tab.click("Watch the weaver")
  expect is_in_sight(tab, ".notice", width, height)
  tab.click("Let me try")
  tab.click("Take off")
  for button in ["Skies", "How to fly"] {
    tab.click(button)
    expect is_in_sight(tab, "dialog, dialog h2, dialog :focus", width, height)
    expect not tab.overflows_horizontally(css("dialog"))
    tab.press("escape")
  }

  expect is_in_sight(tab, ".notice", width, height)
  tab.click("Fly on")
  wait_for_report(tab)
  expect is_in_sight(tab, "dialog, dialog h2, dialog :focus", width, height)
  expect not tab.overflows_horizontally(css("dialog"))
}

test "the toolbar fits a narrow touch screen, with the title on two lines" {
  width = each(320, 360, 421)
  tab = open_blank_tab()
  tab.add_touch_screen()
  tab.resize(width, 568)
  tab.visit("/")
  expect is_in_sight(tab, "header button", width, 568) and tab.bounding_box(css("h1")).height < 40.0
  expect tab.bounding_boxes(css("header button")).all(box => box.width >= 30.0)
}
