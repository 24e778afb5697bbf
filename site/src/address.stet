// The page's address, which names a sky and may carry a challenge. None of it can be trusted.
import browser
import router
import ./rules/course { Course }
import ./rules/landing { Landing, OwnLanding, landing_from }
import ./rules/skies { SkyNumber }

pub fn sky() -> SkyNumber? { SkyNumber.of(try router.query("sky")?.to_int()) }

// What the address says of a challenge, until a sky is chosen.
data Invitation { sky: SkyNumber?, code: Text }

var invitation = router.query("challenge").map(code => Invitation { sky: sky(), code })

pub live has_invitation = @invitation is not none

// This flies the challenge again, so it's none if that's damaged or doesn't land on this course.
pub fn challenge_on(course: Frozen<Course>) -> Landing? {
  match @invitation {
    some(invited) if invited.sky == course.sky => landing_from(invited.code, course)
    else => none
  }
}

// Gives the page this sky's own address, which ends any challenge.
pub fn show(chosen: SkyNumber) {
  @invitation = none
  router.replace("?sky={chosen}")
}

pub fn link_to(landing: OwnLanding) -> Text {
  page = "{window.origin}{window.location.pathname}"
  "{page}?sky={landing.attempt.course.sky}&challenge={landing.code()}"
}
