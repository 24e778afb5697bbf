import ./rules/samples { attempted, by_turns }

test "a crash's advice is to pull the needed motif, if that was on the thread" {
  expect summary(attempted(42, []))
    == "14.1 seconds in the air. Pull the arrows as you reach the lake. They were on the thread."
  expect remark(attempted(1, [])) == "Pull the birds in good time. They were on the thread."
  expect remark(attempted(3, [])) == "Pull the knots just before the rain. They were on the thread."
}

test "otherwise it names what was on the thread" {
  attempt = attempted(1, by_turns([0, 160]))
  expect attempt.flight.ending == Ending.hit_cliff
  expect attempt.course.land.features[2].covers(attempt.flight.glider.x)
  expect remark(attempt) == "Plain wool was on the thread, where birds were needed."

  // One knot fewer leaves the last bird.
  expect remark(attempted(1, by_turns([0, 156]))).starts_with("Pull the birds")
}

test "it names each wrong motif, and never says to pull one" {
  needed = each(Motif.bird, Motif.arrow, Motif.ward)
  for next in Motif.all.filter(motif => motif != needed) {
    said = advice(needed, next).lower_ascii()
    expect said.starts_with(next.plural) and said.ends_with("where {needed.plural} were needed.")
  }
}

test "the thread isn't named with no carpet left, or at an isle" {
  expect remark(attempted(1, by_turns([0, 9000])))
    == "With no carpet left, there's nothing to glide on."
  expect remark(attempted(5, by_turns([0, 60]))) == "Keep your birds until you're past its tip."
}
