import ./rules/course { weave }
import ./rules/samples { attempted, by_turns }
import ./rules/skies { SkyNumber }

test "a crash's advice is to pull the needed motif, if that was on the thread" {
  expect summary(attempted(42, []))
    == "14.1 seconds in the air. Pull the arrows as you reach the lake. They were on the thread."
  expect remark(attempted(1, [])) == "Pull the birds in good time. They were on the thread."
  expect remark(attempted(3, [])) == "Pull the knots just before the rain. They were on the thread."
}

test "otherwise it names what was on the thread" {
  attempt = attempted(1, by_turns([0, 160]))
  expect attempt.flight.ending == Ending.hit_cliff
  expect attempt.course.land.features[2].covers(attempt.flight.glider.x)
  expect remark(attempt) == "Plain wool was on the thread, where birds were needed."

  // One knot fewer leaves the last bird.
  expect remark(attempted(1, by_turns([0, 156]))).starts_with("Pull the birds")
}

test "it names each wrong motif, and never says to pull one" {
  needed = each(Motif.bird, Motif.arrow, Motif.ward)
  for next in Motif.all.filter(motif => motif != needed) {
    said = advice(needed, next).lower_ascii()
    expect said.starts_with(next.plural) and said.ends_with("where {needed.plural} were needed.")
  }
}

test "the thread isn't named with no carpet left, or at an isle" {
  expect remark(attempted(1, by_turns([0, 9000])))
    == "With no carpet left, there's nothing to glide on."
  expect remark(attempted(5, by_turns([0, 60]))) == "Keep your birds until you're past its tip."
}

// Each tick of the weaver's flight after which the gauge changes to words about the garden.
fn garden_outlooks(sky: SkyNumber) -> List<(Int, Text)> {
  var attempt = Attempt(Frozen.of(weave(sky)), :weaver), changes = List<(Int, Text)>()
  while attempt.flight.ending is none {
    before = outlook(attempt)
    attempt.step(attempt.course.pulls[attempt.flight.ticks()])
    now = outlook(attempt)
    if now != before and (now.starts_with("Garden") or not changes.is_empty()) {
      changes.push((attempt.flight.ticks(), now))
    }
  }

  changes
}

test "the gauge says that the weaver is too low while she has birds still to pull" {
  expect garden_outlooks(11) == [(1971, "Garden: too low"), (2005, "Garden: glide in")]
  expect garden_outlooks(1) == [(824, "Garden: glide in")]
}

test "the gauge takes back its word when a pull spoils a safe glide" {
  expect garden_outlooks(666)
    == [(1703, "Garden: glide in"), (1729, "Garden: too low"), (1745, "Garden: glide in")]
}
