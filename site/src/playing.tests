// Steps that the page's tests share.
import test_tabs { BrowserTab, css, open_tab, wait }

// At five frames a second, each frame is twelve ticks, in which a pull undoes three knots.
pub fn open_game(address: Str = "/") -> BrowserTab {
  tab = open_tab(address)
  tab.set_frame_rate(5)
  wait(400ms)
  tab
}

pub fn in_the_air(address: Str = "/") -> BrowserTab {
  tab = open_game(address: address)
  tab.click("Take off")
  wait(400ms)
  tab
}

pub fn pull_for(tab: BrowserTab, time: Duration) {
  tab.key_down("space")
  wait(time)
  tab.key_up("space")
}

pub fn reading(tab: BrowserTab, selector: Str) -> Text { tab.texts(css(selector)).join(" | ") }
