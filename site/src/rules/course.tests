import ./samples { flats }
import ./skies { sky_count }

const hands_off = List.filled(9000, false)

fn lands(course: Course, pulls: [Bool]) -> Bool {
  replay(course.land, course.knots, pulls).ending == Ending.landed
}

test "every sky can be woven, and none is landed by doing nothing or by never letting go" {
  set_time_limit(2m)
  for number in 1..=sky_count {
    course = weave(number)
    expect lands(course, course.pulls)
    expect course.knots.chunks(5).all(row => row == List.filled(5, row[0]))
    expect course.knots.size <= 320 and course.weavers_flight.carpet.area() >= 45
    expect not lands(course, hands_off) and not lands(course, List.filled(9000, true))
  }
}

test "every sky forgives being a quarter of a second early or late throughout" {
  set_time_limit(2m)
  for number in 1..=sky_count {
    course = weave(number)
    expect lands(course, course.pulls[15..] + hands_off)
    expect lands(course, List.filled(15, false) + course.pulls + hands_off)
  }
}

test "a draft that doesn't land is refused" {
  draft = Draft { knots: List.filled(250, Motif.plain), pulls: hands_off }
  expect verified(1, flats(1200), draft) is not none
  expect verified(1, flats(5000), draft) is none
  expect verified(1, flats(1200), Draft { ..draft, pulls: [false] }) is none
}

expect weave(77) == weave(77) and weave(77).land != weave(78).land

test "the lesson about plain wool has two stripes of it to burn" {
  expect weave(4).weavers_flight.spent.count(motif => motif == :plain) >= 20
  expect not weave(3).weavers_flight.spent.has(:plain)
}
