import test_tabs { BrowserTab, becomes_true, css, wait }
import ./playing {
  frame, in_the_air, open_game, outcome, pull_for, reading, take_off_and_pull, time_of,
  wait_for_report, watch,
}

with test_tabs

// The first carpet's 24 rows are centered, and each knot is 26 pixels wide.
fn knot_seen(tab: BrowserTab, row: Int, column: Int) -> Text {
  middle = tab.bounding_box(css(".pattern")).width / 2.0
  color =
    tab.color_at(css(".pattern"), middle + F64(row - 12) * 26.0 + 22.0, F64(column) * 26.0 + 35.0)
  if color.a < 200 { return "gone" }
  if color.r > color.b {
    return if color.g > 140 { "plain" } else { "arrow" }
  }

  if color.g > color.r { "bird" } else { "ward" }
}

test "the pattern shows each row's motif, and loses its knots in weaving order" {
  tab = in_the_air()
  expect [0, 7, 8, 11, 12].map(row => knot_seen(tab, row, 2))
    == ["bird", "bird", "plain", "arrow", "ward"]
  pull_for(tab, 400ms)
  expect knot_seen(tab, 0, 0) == "gone"
  expect [0, 1, 2, 3, 4].map(column => knot_seen(tab, 1, column))
    == ["bird", "bird", "bird", "bird", "gone"]
}

test "the gauge warns of thin air, in place of the cliff, for as long as the carpet is too high" {
  tab = open_game(address: "/?sky=1")
  take_off_and_pull(tab, [0, 108])
  expect reading(tab, ".outlook") == "Cliff: birds"
  pull_for(tab, time_of(48))
  expect reading(tab, ".outlook") == "Thin air: too high"
  wait(time_of(36))
  expect reading(tab, ".outlook") == "Thin air: too high"
  wait(frame)
  expect reading(tab, ".outlook") == "Cliff: birds"
}

// words.tests has the very ticks at which the words change.
test "the gauge follows the weaver as she spoils a safe glide, and mends it" {
  set_time_limit(120s)
  tab = open_game(address: "/?sky=666")
  watch(tab, 1692)
  expect not reading(tab, ".outlook").starts_with("Garden")
  for said in ["glide in", "glide in", "glide in", "too low", "glide in"] {
    wait(frame)
    expect reading(tab, ".outlook") == "Garden: {said}"
  }

  always(
    () => reading(tab, ".outlook") == "Garden: glide in",
    () => {
      expect becomes_true(20s, () => tab.is_disabled("Take the thread"))
    },
  )
}

test "the gauge says that a glide is too low until it's down in the sand" {
  set_time_limit(120s)
  tab = open_game(address: "/?sky=32")
  watch(tab, 2088)
  tab.press("t")
  expect reading(tab, ".outlook") == "Garden: too low"
  tab.click("Fly on")
  always(() => reading(tab, ".outlook") == "Garden: too low", () => wait_for_report(tab))
  expect outcome(tab).starts_with("Down in the sand, 36.0 seconds, 96% of the way")
}

test "a few more birds turn that into a glide that lands, and the gauge says so" {
  set_time_limit(120s)
  tab = open_game(address: "/?sky=32")
  watch(tab, 2088)
  tab.press("t")
  tab.click("Fly on")
  pull_for(tab, 200ms)
  always(() => reading(tab, ".outlook") == "Garden: glide in", () => wait_for_report(tab))
  expect reading(tab, ".summary").starts_with("3 seals, 13.4 rows left, 37.65 seconds.")
}
