import ./samples { feature, flats }

test "the ground slopes between its posts, and is level beyond them" {
  land = Landscape { posts: [1000, 5000, 3000], features: [], garden: 0 }
  heights = [-50, 0, 5, 20, 30, 40, 900].map(x => land.ground_at(x * span))
  expect heights == [1000, 1000, 2000, 5000, 4000, 3000, 3000]
}

test "a wind blows from the start of its feature until just before the end" {
  land = flats(900, features: [feature(:squall, 100, 200)])
  expect [99, 100, 199, 200].map(x => land.wind_at(x * span).upward) == [0, -3400, -3400, 0]
  expect [899, 900].map(x => land.wind_at(x * span).upward) == [0, -1300]
}

test "the ending depends on what was touched" {
  land = flats(900, features: [feature(:cliff, 100, 200), feature(:headwind, 300, 400)])
  expect land.ending_at(150 * span, 61 * span) is none
  expect land.ending_at(150 * span, 60 * span) == Ending.hit_cliff
  expect land.ending_at(350 * span, 60 * span) == Ending.splashed
  expect land.ending_at(899 * span, 60 * span) == Ending.fell_short
  expect land.ending_at(900 * span, 60 * span) == Ending.landed
}

test "an isle can be passed above, below or beside its tip" {
  land = flats(900, features: [feature(:isle, 100, 300), feature(:thermal, 400, 600)])
  for (x, y) in [(200, 290), (200, 490), (150, 390)] {
    expect land.ending_at(x * span, y * span) == Ending.hit_isle
  }

  for (x, y) in [(200, 289), (200, 491), (150, 389), (500, 400)] {
    expect land.ending_at(x * span, y * span) is none
  }
}
