import random
import test_tabs { BoundingBox, BrowserTab, css, wait }
import ./playing {
  challenge_address, fly, frame, in_the_air, kept, open_game, reading, time_of, wait_for_report,
  watch,
}
import ./rules/course { weave }
import ./rules/samples { flight_a, flight_b, flight_d, landed }

with test_tabs

const layouts: Str = embed "../layouts.css"

const screens = screens_to_try(layouts, drawn: 20)

// A dialog has fewer layouts, and is slower to try.
const screens_for_dialogs = screens_to_try(
  layouts.cut_text("---- Dialogs").1 else panic("the dialogs have a heading"),
  drawn: 4,
)

const common_screens = [(320, 568), (360, 640), (568, 320), (740, 360), (1024, 500)]

// The page has to fit any screen from 320 by 400 up, and any from 568 by 320 up. Each of the style
// sheet's layouts is tightest on the smallest screen that gets it, so this has those, and some
// common phones. The ones that are drawn at random owe nothing to the sheet.
fn screens_to_try(sheet: Str, drawn: Int) -> List<(Int, Int)> {
  var sizes: List<(Int, Int)> = common_screens
  for width in with_breakpoints([320], sheet, "width") {
    for height in with_breakpoints([320, 400], sheet, "height") {
      if height >= 400 or width >= 568 { sizes.push((width, height)) }
    }
  }

  var rng = random.new(1)
  for _ in 0..drawn { sizes.push((rng.between(320, 700), rng.between(400, 700))) }
  sizes
}

// Adds the first size past each point at which one of the sheet's queries about this side changes.
fn with_breakpoints(least: [Int], sheet: Str, side: Str) -> List<Int> {
  var sizes = Set.of(least)
  for query in sheet.lines().filter(line => line.starts_with("@media")) {
    for condition in query.split('(') {
      if not condition.contains(side) { continue }
      [_, comparison, length, ..] = condition.words().list() else panic("can't read {query}")
      pixels = length.cut_text("px").0.to_int() else panic("can't read {query}")
      sizes.add(if comparison is "<=" | ">" { pixels + 1 } else { pixels })
    }
  }

  sizes.keys().sorted()
}

test "the screens to try are read from the style sheet's queries" {
  sheet = "@media (width <= 600px) and (height < 400px), (width > 340px) and (height >= 481px) \{"
  expect with_breakpoints([320], sheet, "width") == [320, 341, 601]
  expect with_breakpoints([400], sheet, "height") == [400, 481]
  expect screens.size >= 100 and screens_for_dialogs.size >= 20
}

fn screen_of(size: (Int, Int)) -> BoundingBox {
  BoundingBox { x: 0.0, y: 0.0, width: F64(size.0), height: F64(size.1) }
}

fn resize(tab: BrowserTab, size: (Int, Int)) -> BoundingBox {
  tab.resize(size.0, size.1)
  screen_of(size)
}

// Whether all that the selector matches is inside this box, such as the screen.
fn is_inside(tab: BrowserTab, selector: Str, outer: BoundingBox) -> Bool {
  tab.bounding_boxes(css(selector)).all(inner => {
    outer.x <= inner.x <= outer.x + outer.width - inner.width
      and outer.y <= inner.y <= outer.y + outer.height - inner.height
  })
}

// Whether the page fits across, with the four gauges and the gold button in sight and uncovered.
fn shows_the_loom(tab: BrowserTab, screen: BoundingBox) -> Bool {
  notice = tab.bounding_box(css(".notice"))
  selector = ".gauges div, .pull"
  parts = tab.bounding_boxes(css(selector))
  parts.size == 5
    and is_inside(tab, selector, screen)
    and not parts.any(part => part.overlaps(notice))
    and not tab.overflows_horizontally(css("html, .gauges div"))
}

// Whether these parts of the dialog are in sight, and neither scrolled away nor over one another.
fn dialog_shows(tab: BrowserTab, selector: Str, screen: BoundingBox) -> Bool {
  parts = tab.bounding_boxes(css(selector))
  is_inside(tab, "dialog", screen)
    and is_inside(tab, selector, tab.bounding_box(css("dialog")))
    and not tab.overflows_horizontally(css("html, dialog"))
    and parts.all(part => parts.count(other => other.overlaps(part)) == 1)
}

// The sweeps below are of touch screens, whose buttons are another size, so they don't cover this.
test "with a mouse, each notice and dialog opens with its heading and its focused button in sight" {
  set_time_limit(480s)
  tab = open_game()
  screen = resize(tab, each(common_screens))
  expect is_inside(tab, ".notice, .pull", screen)
  tab.click("Watch the weaver")
  expect is_inside(tab, ".notice", screen)
  tab.click("Let me try")
  tab.click("Take off")
  for button in ["Skies", "How to fly"] {
    tab.click(button)
    expect is_inside(tab, "dialog, dialog h2, dialog :focus", screen)
    expect not tab.overflows_horizontally(css("dialog"))
    tab.press("escape")
  }

  expect is_inside(tab, ".notice", screen)
  tab.click("Fly on")
  wait_for_report(tab)
  expect is_inside(tab, "dialog, dialog h2, dialog :focus", screen)
  expect not tab.overflows_horizontally(css("dialog"))
}

test "it fits a phone either way up, and a finger can pull" {
  (width, height) = each((360, 700), (740, 360))
  tab = in_the_air()
  tab.resize(width, height)
  button = tab.bounding_box(css(".pull"))
  expect not tab.overflows_horizontally(css("html")) and button.y + button.height <= F64(height)
  tab.finger_down(css(".pull"), 20.0, 10.0)
  wait(1s)
  tab.finger_up()
  wait(1s)
  expect reading(tab, ".left") == "21 of 24 rows"
}

test "the toolbar fits a narrow touch screen, with the title on two lines" {
  size = (each(320, 360, 421), 568)
  tab = open_game(has_touch: true, size: size)
  expect is_inside(tab, "header button", screen_of(size))
  expect tab.bounding_box(css("h1")).height < 40.0
  expect tab.bounding_boxes(css("header button")).all(box => box.width >= 30.0)
}

test "a lesson's briefing, with its hint, leaves the gauges and the gold button clear" {
  set_time_limit(480s)
  tab = open_game(address: "/?sky={each(1, 4, 6)}", has_touch: true)
  for size in screens {
    screen = resize(tab, size)
    expect is_inside(tab, ".notice, .notice button, header button", screen)
    expect shows_the_loom(tab, screen)
  }
}

test "the gauges' longest words fit, and leave the sky the size that it was" {
  set_time_limit(480s)
  tab = open_game(address: "/?sky=522", has_touch: true)
  skies = screens.map(((width, height)) => {
    tab.resize(width, height)
    tab.bounding_box(css(".sky"))
  })

  watch(tab, 900)
  tab.press("p")
  expect tab.texts(css(".stripe, .outlook, .left"))
    == ["1.8 rows of plain wool", "Floating isle: glide", "35.8 of 44 rows"]
  for index, size in screens {
    screen = resize(tab, size)
    expect is_inside(tab, ".notice", screen) and shows_the_loom(tab, screen)
    expect tab.bounding_box(css(".sky")) == skies[index]
  }
}

test "Skies and the help open with their heading and their focus in sight, from any sky" {
  set_time_limit(480s)
  (key, sky) = each(("s", 4), ("s", 6), ("s", 7), ("h", 1))
  tab = open_game(address: "/?sky={sky}", has_touch: true)
  for size in screens_for_dialogs {
    screen = resize(tab, size)
    tab.press(key)
    expect dialog_shows(tab, "dialog hgroup, dialog :focus", screen)
    tab.press("escape")
  }
}

test "the longest briefing, with a best and a challenge, leaves the gauges and the button clear" {
  set_time_limit(480s)

  // Sky 6 has the longest advice, and sky 993 the longest name.
  (sky, is_usable) = each((6, false), (6, true), (993, true))
  code = landed(weave(sky).pulls, sky: sky).code()
  address = "/?sky={sky}&challenge={if is_usable { code } else { "nonsense" }}"
  tab = open_game(address: address, has_touch: true, bests: "{sky} {code}")
  expect tab.count(css(".best, .challenge")) == 2
  for size in screens {
    screen = resize(tab, size)
    expect is_inside(tab, ".notice, .notice button, .pull", screen)
    expect shows_the_loom(tab, screen)
  }
}

test "a landing's report shows its results and its link, with nothing hidden by the buttons" {
  set_time_limit(480s)
  tab = open_game(address: challenge_address(flight_d), has_touch: true, bests: kept(flight_a))
  is_own = each(true, false)
  if is_own {
    fly(tab, flight_b)
  } else {
    // A taken landing has the longest heading.
    watch(tab, 1200)
    tab.tap("Take the thread")
    tab.click("Fly on")
    wait_for_report(tab)
  }

  for size in screens_for_dialogs {
    screen = resize(tab, size)

    // The report opens afresh when the help is closed.
    tab.press("h")
    tab.press("escape")
    if is_own { tab.click("Challenge a friend") }
    wait(400ms)
    expect dialog_shows(tab, "dialog hgroup, dialog footer", screen)
    expect dialog_shows(tab, "dialog footer button, #link", screen)
  }
}

test "on a phone that's on its side, the report shows its headline, standing, scrap and route" {
  set_time_limit(120s)
  does_land = each(false, true)
  tab = open_game()
  tab.resize(740, 360)
  fly(tab, if does_land { flight_a } else { [] })
  expect tab.bounding_box(css(".report h2")).y >= 0.0 and tab.is_visible("New best") == does_land
  buttons = tab.bounding_box(css(".report footer"))
  expect tab.bounding_boxes(css(".scrap, .route")).all(box => box.y + box.height <= buttons.y)
}

test "a watched flight's two buttons are side by side in sight, in a banner of one row" {
  set_time_limit(480s)
  tab = open_game(address: challenge_address(flight_d), has_touch: true)
  tab.click(each("Watch the weaver", "Watch the challenge"))
  for size in screens {
    screen = resize(tab, size)
    [first, second] = tab.bounding_boxes(css(".notice button")) else panic("there are two buttons")
    expect is_inside(tab, ".notice, .notice button", screen) and first.y == second.y
    expect not tab.overflows_horizontally(css(".notice")) and shows_the_loom(tab, screen)
    expect tab.bounding_box(css(".notice")).height < 1.5 * first.height
  }
}

test "the list of skies fits across, and a refused number's message is in sight" {
  set_time_limit(480s)
  tab = open_game(has_touch: true, seals: [(9, 3), (999, 1)])
  for size in screens_for_dialogs {
    screen = resize(tab, size)
    tab.click("Skies")
    expect is_inside(tab, "dialog, dialog hgroup, dialog :focus", screen)
    tab.press_in("Sky number", "enter")
    wait(400ms)
    expect is_inside(tab, "#sky-number, #refusal", screen)
    expect not tab.overflows_horizontally(css("dialog"))
      and not tab.overflows_horizontally(css(".wild"))
    tab.press("escape")
  }
}

test "a narrow, short screen shows the gauges throughout a flight, and then the report" {
  set_time_limit(480s)
  (width, height, has_touch) =
    each((320, 400, true), (320, 454, true), (360, 480, true), (412, 420, true), (400, 460, false))
  sky = each(1, 5)
  tab = open_game(address: "/?sky={sky}", has_touch: has_touch)
  screen = resize(tab, (width, height))
  expect shows_the_loom(tab, screen)
  fly(tab, [])
  expect tab.count(css(".earned")) == 0
  expect dialog_shows(tab, ".report h2, .report button", screen)

  tab.click("Watch the weaver")
  always(
    () => shows_the_loom(tab, screen),
    () => { wait(time_of(weave(sky).weavers_flight.ticks()) - frame) },
  )
  tab.press("t")
  tab.click("Fly on")
  wait_for_report(tab)
  expect tab.count(css(".earned")) == 3
  expect dialog_shows(tab, ".report h2, .report button", screen)
}
