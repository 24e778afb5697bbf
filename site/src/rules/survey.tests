test "the features come in the order asked for, with clear air around each" (
  kinds: List<Kind>,
  seed: u32,
) {
  var rng = random.new(seed), clear_from = 0
  land = lay_out(kinds, edit rng)
  expect land.features.map(feature => feature.kind) == kinds
  for feature in land.features {
    expect feature.from - clear_from >= 280 * span
    clear_from = feature.to
  }

  expect land.garden > clear_from and land.ground_at(land.garden) == 90 * span
}

test "a lake is level, and a cliff is too high to glide over from the loom" (seed: u32) {
  var rng = random.new(seed)
  land = lay_out([:headwind, :cliff], edit rng)
  [lake, cliff] = land.features else panic("two features were asked for")
  expect [lake.from, lake.middle(), lake.to].all(x => land.ground_at(x) == 56 * span)
  expect land.ground_at(cliff.to) > 280 * span
}
