// The player's best landing in each sky, which the browser remembers. The seals are saved apart
// from these, in logbook.stet, so that nothing which happens to a flight can cost any.
import json { Json }
import storage
import ./rules/carpet { most_knots }
import ./rules/course { Course }
import ./rules/landing { Landing, OwnLanding, landing_from }
import ./rules/score { Score }

// How a landing stands. The player's own is the new best, or else is behind the best with this
// score. Any other is practice, which leaves this best as it is, if there is one.
pub type Standing = new_best | behind(Score) | practice(best: Score?)

data Bests { codes: Map<Int, Text> = Map() }
Bests is Json  // A slot asks for this, though it's saved as lines.

fn Bests.on(self, course: Frozen<Course>) -> Landing? {
  landing_from(try @codes.get(course.sky), course)
}

fn Bests.offer(edit self, landing: OwnLanding) -> Standing {
  spec sky = landing.attempt.course.sky
  spec best = (old self).on(landing.attempt.course)
  claim result == match best {
    some(kept) if not landing.score().beats(kept.score()) => Standing.behind(kept.score())
    else => Standing.new_best
  }

  claim if result == :new_best {
    @codes.get(sky) == landing.code()
  } else {
    identical(self, old self)
  }

  claim every other: Int { other == sky or @codes.get(other) == (old @codes).get(other) }

  // The best that's read back afterward is never worse than the old one, or than this landing.
  claim if landing.attempt.course.knots.size <= most_knots {
    if @on(landing.attempt.course) returns back {
      back is some(now)
        and not landing.score().beats(now.score())
        and (if best is some(kept) { not kept.score().beats(now.score()) })
    }
  } by {
    if landing.attempt.course.knots.size <= most_knots { landing.comes_back_from_its_code() }
  }

  course = landing.attempt.course
  if @on(course) is some(kept) and not landing.score().beats(kept.score()) {
    return :behind(kept.score())
  }

  @codes[course.sky] = landing.code()
  :new_best
}

// Each sky has a line. As JSON, damage to one flight could make them all unreadable.
fn to_lines(bests: Bests) -> Text { bests.codes.map((sky, code) => "{sky} {code}").join("\n") }

fn from_lines(text: Str) -> Bests? {
  var bests = Bests {}
  for line in text.lines() {
    (number, some(code)) = line.cut(' ') else continue
    if number.to_int() is some(sky) { bests.codes[sky] = code }
  }

  bests
}

live saved = storage.slot("bests", Bests {}, from_text: from_lines, to_text: to_lines)

// This flies the kept flight again, so it's none if that's damaged or no longer lands.
pub fn best_on(course: Frozen<Course>) -> Landing? { @saved.value.on(course) }

pub fn offer(landing: OwnLanding) -> Standing { @saved.change(it => it.offer(landing)) }
