// Steps that the page's tests share.
import test_tabs { BrowserTab, TestColor, css, open_blank_tab, wait }
import ./rules/samples { by_turns, landed }

// The tests run at five frames a second, so each frame is twelve ticks, in which a pull undoes
// three knots.
pub const frame = 200ms
const ticks_per_frame = 12

// The time in which this many ticks are flown, rounded down to whole frames.
pub fn time_of(ticks: Int) -> Duration { frame * (ticks / ticks_per_frame) }

// Opens the game in a browser that has saved these bests and seals, if there are any.
pub fn open_game(
  address: Str = "/",
  browser: Str = "tab",
  has_touch: Bool = false,
  size: (Int, Int)? = none,
  bests: Str = "",
  seals: [(Int, Int)] = [],
) -> BrowserTab {
  tab = open_blank_tab(browser: browser)
  if has_touch { tab.add_touch_screen() }
  if size is some((width, height)) { tab.resize(width, height) }
  if not bests.is_empty() { tab.store(:local, "bests", bests) }
  if not seals.is_empty() { store_seals(tab, seals) }
  tab.visit(address)
  tab.set_frame_rate(1000 / frame.ms())
  wait(frame * 2)
  tab
}

// Saves a logbook with these skies and seals, as the page has always written one.
pub fn store_seals(tab: BrowserTab, seals: [(Int, Int)], is_heard: Bool = true) {
  entries = seals.map(((sky, count)) => "\{\"sky\":{sky},\"seals\":{count}}")
  tab.store(:local, "logbook", "\{\"entries\":[{entries.join(",")}]}", is_heard: is_heard)
}

pub fn in_the_air(address: Str = "/") -> BrowserTab {
  tab = open_game(address: address)
  tab.click("Take off")
  wait(400ms)
  tab
}

pub fn pull_for(tab: BrowserTab, time: Duration) {
  tab.key_down("space")
  wait(time)
  tab.key_up("space")
}

pub fn reading(tab: BrowserTab, selector: Str) -> Text { tab.texts(css(selector)).join(" | ") }

pub fn wait_for_report(tab: BrowserTab) {
  for _ in 0..90 {
    if tab.is_visible(css(".report")) { break }
    wait(1s)
  }

  wait(400ms)
}

// Glides and pulls by turns for these numbers of ticks.
pub fn pull_by_turns(tab: BrowserTab, turns: [Int]) {
  for turn, ticks in turns {
    if turn % 2 == 1 { pull_for(tab, time_of(ticks)) } else { wait(time_of(ticks)) }
  }
}

pub fn take_off_and_pull(tab: BrowserTab, turns: [Int]) {
  tab.click("Take off")
  pull_by_turns(tab, turns)
}

pub fn fly(tab: BrowserTab, turns: [Int]) {
  take_off_and_pull(tab, turns)
  wait_for_report(tab)
}

pub fn fly_again(tab: BrowserTab, turns: [Int]) {
  tab.click("Fly again")
  fly(tab, turns)
}

pub fn watch(tab: BrowserTab, ticks: Int, whom: Str = "the weaver") {
  tab.click("Watch {whom}")
  wait(time_of(ticks))
}

// How it ended, how long it took, how far it got, the lanterns and the scrap.
pub fn outcome(tab: BrowserTab) -> Text {
  [way, lit, _] = tab.texts(css(".seals small")) else panic("there are three seals")
  time = "{reading(tab, ".summary").cut_text(" in the air").0}"
  "{reading(tab, ".report h2")}, {time}, {way}, {lit}, {reading(tab, ".scrap-size")}"
}

pub const result_a = "3 seals, 16.2 rows left, 22.15 seconds"
pub const result_b = "2 seals, 18.6 rows left, 20.88 seconds"
pub const result_c = "3 seals, 16.2 rows left, 22.05 seconds"
pub const result_d = "2 seals, 14.4 rows left, 22.47 seconds"
pub const result_e = "2 seals, 13.8 rows left, 22.15 seconds"

pub fn code_of(turns: [Int]) -> Text { landed(by_turns(turns)).code() }

pub fn challenge_address(turns: [Int], sky: Str = "1") -> Text {
  "/?sky={sky}&challenge={code_of(turns)}"
}

// The saved bests of a browser that has kept this flight in the first sky.
pub fn kept(turns: [Int]) -> Text { "1 {code_of(turns)}" }

// The rider is 22% of the way across a sky that's 680 spans high, and x counts from there.
pub fn sky_color(tab: BrowserTab, x: Int, y: Int) -> TestColor {
  box = tab.bounding_box(css(".sky"))
  scale = box.height / 680.0
  tab.color_at(css(".sky"), 0.22 * box.width + F64(x) * scale, box.height - F64(y) * scale)
}

// A map is 640 spans high, and runs from -100 spans across to `end`, which suits the first sky.
pub fn map_color(tab: BrowserTab, x: F64, y: F64, map: Str = ".route", end: F64 = 3520.0) -> Text {
  box = tab.bounding_box(css(map))
  across = (x + 100.0) / (end + 100.0)
  color = tab.color_at(css(map), box.width * across, box.height * (1.0 - y / 640.0))
  "#{color.r.hex(2)}{color.g.hex(2)}{color.b.hex(2)}"
}

pub fn has_ghost(tab: BrowserTab) -> Bool { tab.name_of(css(".sky")).contains("ghost") }

// Whether the report draws this flight in the first sky as the ghost's. The line is about two
// pixels wide, so this looks a little above and below too.
pub fn shows_ghost_route(tab: BrowserTab, turns: [Int], at: [Int] = [210, 500, 1000]) -> Bool {
  route = landed(by_turns(turns)).attempt.flight.route
  at.all(tick => {
    (x, y) = (F64(route[tick].x) / 1000.0, F64(route[tick].y) / 1000.0)
    [y - 2.0, y, y + 2.0].any(height => map_color(tab, x, height) == "#8fbcff")
  })
}
