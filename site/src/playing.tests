// Steps that the page's tests share.
import test_tabs { BrowserTab, TestColor, css, open_tab, wait }

// At five frames a second, each frame is twelve ticks, in which a pull undoes three knots.
pub fn open_game(address: Str = "/") -> BrowserTab {
  tab = open_tab(address)
  tab.set_frame_rate(5)
  wait(400ms)
  tab
}

pub fn in_the_air(address: Str = "/") -> BrowserTab {
  tab = open_game(address: address)
  tab.click("Take off")
  wait(400ms)
  tab
}

pub fn pull_for(tab: BrowserTab, time: Duration) {
  tab.key_down("space")
  wait(time)
  tab.key_up("space")
}

pub fn reading(tab: BrowserTab, selector: Str) -> Text { tab.texts(css(selector)).join(" | ") }

pub fn wait_for_report(tab: BrowserTab) {
  for _ in 0..90 {
    if tab.is_visible(css(".report")) { break }
    wait(1s)
  }

  wait(400ms)
}

// Spends 21 knots on the first sky's first cliff, and 18 on its second.
pub fn land_the_first_sky(tab: BrowserTab) {
  wait(2s)
  pull_for(tab, 1400ms)
  wait(8800ms)
  pull_for(tab, 1200ms)
  wait_for_report(tab)
}

// The rider is 22% of the way across a sky that's 680 spans high, and x counts from there.
pub fn sky_color(tab: BrowserTab, x: Int, y: Int) -> TestColor {
  box = tab.bounding_box(css(".sky"))
  scale = box.height / 680.0
  tab.color_at(css(".sky"), 0.22 * box.width + F64(x) * scale, box.height - F64(y) * scale)
}
