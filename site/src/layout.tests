import test_tabs { BrowserTab, css, open_blank_tab, wait }
import ./playing { challenge_address, code_of, fly, open_game, store_seals, wait_for_report }
import ./rules/course { weave }
import ./rules/samples { flight_a, flight_b, flight_d, landed }

with test_tabs

fn is_in_sight(tab: BrowserTab, selector: Str, width: Int, height: Int) -> Bool {
  tab.bounding_boxes(css(selector))
    .all(box => 0.0 <= box.x <= F64(width) - box.width and 0.0 <= box.y <= F64(height) - box.height)
}

test "each notice and dialog opens with its heading and its focused button in sight" {
  set_time_limit(120s)
  (width, height) = each((320, 568), (360, 640), (568, 320), (740, 360), (1024, 500))
  tab = open_game()
  tab.resize(width, height)
  expect is_in_sight(tab, ".notice, .pull", width, height)
  tab.click("Watch the weaver")
  expect is_in_sight(tab, ".notice", width, height)
  tab.click("Let me try")
  tab.click("Take off")
  for button in ["Skies", "How to fly"] {
    tab.click(button)
    expect is_in_sight(tab, "dialog, dialog h2, dialog :focus", width, height)
    expect not tab.overflows_horizontally(css("dialog"))
    tab.press("escape")
  }

  expect is_in_sight(tab, ".notice", width, height)
  tab.click("Fly on")
  wait_for_report(tab)
  expect is_in_sight(tab, "dialog, dialog h2, dialog :focus", width, height)
  expect not tab.overflows_horizontally(css("dialog"))
}

test "the toolbar fits a narrow touch screen, with the title on two lines" {
  width = each(320, 360, 421)
  tab = open_blank_tab()
  tab.add_touch_screen()
  tab.resize(width, 568)
  tab.visit("/")
  expect is_in_sight(tab, "header button", width, 568) and tab.bounding_box(css("h1")).height < 40.0
  expect tab.bounding_boxes(css("header button")).all(box => box.width >= 30.0)
}

const small_screens = [(320, 568), (360, 640), (568, 320), (740, 360), (1024, 500)]

fn open_phone(address: Str, bests: Str) -> BrowserTab {
  tab = open_blank_tab()
  tab.add_touch_screen()
  tab.store(:local, "bests", bests)
  tab.visit(address)
  tab.set_frame_rate(5)
  wait(400ms)
  tab
}

test "the longest briefing, with a best and a challenge, leaves the gold button clear" {
  set_time_limit(120s)
  code = landed(weave(6).pulls, sky: 6).code()
  tab = open_phone("/?sky=6&challenge={each("nonsense", code)}", "6 {code}")
  expect tab.count(css(".best, .challenge")) == 2
  for (width, height) in small_screens {
    tab.resize(width, height)
    wait(400ms)
    expect is_in_sight(tab, ".notice, .notice button, .pull", width, height)
    expect not tab.bounding_box(css(".notice")).overlaps(tab.bounding_box(css(".pull")))
  }
}

test "a landing's report shows its results and its link, with nothing hidden by the buttons" {
  set_time_limit(120s)
  tab = open_phone(challenge_address(flight_d), "1 {code_of(flight_a)}")
  is_own = each(true, false)
  if is_own {
    fly(tab, flight_b)
  } else {
    // A taken landing has the longest heading.
    tab.click("Watch the weaver")
    wait(20s)
    tab.tap("Take the thread")
    tab.click("Fly on")
    wait_for_report(tab)
  }

  for (width, height) in small_screens {
    tab.resize(width, height)

    // The report opens afresh when the help is closed.
    tab.press("h")
    tab.press("escape")
    if is_own { tab.click("Challenge a friend") }
    wait(400ms)
    expect is_in_sight(tab, "dialog, dialog hgroup, dialog footer button, #link", width, height)
    expect not tab.bounding_box(css("dialog hgroup"))
      .overlaps(tab.bounding_box(css("dialog footer")))
    expect not tab.overflows_horizontally(css("dialog"))
  }
}

test "a watched flight's two buttons are side by side in sight, in a banner of one row" {
  set_time_limit(120s)
  tab = open_phone(challenge_address(flight_d), "")
  tab.click(each("Watch the weaver", "Watch the challenge"))
  for (width, height) in small_screens {
    tab.resize(width, height)
    wait(400ms)
    [first, second] = tab.bounding_boxes(css(".notice button")) else panic("there are two buttons")
    expect is_in_sight(tab, ".notice, .notice button", width, height) and first.y == second.y
    expect not tab.overflows_horizontally(css(".notice"))
    expect tab.bounding_box(css(".notice")).height < 1.5 * first.height
  }
}

test "the list of skies fits across, and a refused number's message is in sight" {
  set_time_limit(120s)
  tab = open_phone("/", "")
  store_seals(tab, [(9, 3), (999, 1)])
  for (width, height) in small_screens {
    tab.resize(width, height)
    tab.click("Skies")
    expect is_in_sight(tab, "dialog, dialog hgroup, dialog :focus", width, height)
    tab.press_in("Sky number", "enter")
    wait(400ms)
    expect is_in_sight(tab, "#sky-number, #refusal", width, height)
    expect not tab.overflows_horizontally(css("dialog"))
      and not tab.overflows_horizontally(css(".wild"))
    tab.press("escape")
  }
}
