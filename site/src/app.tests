// The page as a whole.
import test_tabs
import ./playing { fly, open_game, reading }
import ./rules/samples { attempted, by_turns }

// Two seconds of gliding, two of pulling, eight of gliding, and two more of pulling.
const first_landing = [120, 120, 480, 120]

test "the first landing in README.md goes as it says" with test_tabs {
  set_time_limit(120s)
  tab = open_game(address: "/?sky=1")
  fly(tab, first_landing)
  expect reading(tab, ".report h2") == "Safely down in the garden"
  expect reading(tab, ".summary").starts_with("1 seal, 12 rows left, 21.33 seconds.")
}

test "it still lands with each press and release a quarter of a second early or late" {
  var turns = List<Int>(), last_slip = 0
  for ticks in first_landing {
    slip = each(-15, 0, 15)
    turns.push(ticks + slip - last_slip)
    last_slip = slip
  }

  expect attempted(1, by_turns(turns)).seal_count() > 0
}

test "nothing that's clicked at random breaks the page" with test_tabs {
  set_time_limit(120s)
  open_game().run_random_steps(40)
}
