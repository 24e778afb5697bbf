import test_tabs { becomes_true, wait }
import ./playing { frame, open_game, pull_for, reading, take_off_and_pull, time_of, watch }

with test_tabs

test "the gauge warns of thin air, in place of the cliff, for as long as the carpet is too high" {
  tab = open_game(address: "/?sky=1")
  take_off_and_pull(tab, [0, 108])
  expect reading(tab, ".outlook") == "Cliff: birds"
  pull_for(tab, time_of(48))
  expect reading(tab, ".outlook") == "Thin air: too high"
  wait(time_of(36))
  expect reading(tab, ".outlook") == "Thin air: too high"
  wait(frame)
  expect reading(tab, ".outlook") == "Cliff: birds"
}

// words.tests has the very ticks at which the words change.
test "the gauge follows the weaver as she spoils a safe glide, and mends it" {
  set_time_limit(120s)
  tab = open_game(address: "/?sky=666")
  watch(tab, 1692)
  expect not reading(tab, ".outlook").starts_with("Garden")
  for said in ["glide in", "glide in", "glide in", "too low", "glide in"] {
    wait(frame)
    expect reading(tab, ".outlook") == "Garden: {said}"
  }

  always(
    () => reading(tab, ".outlook") == "Garden: glide in",
    () => {
      expect becomes_true(20s, () => tab.is_disabled("Take the thread"))
    },
  )
}
