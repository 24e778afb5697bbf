// The ground and the weather between the loom and the garden where a flight should end.
import ./carpet { Motif }
import ./glider { Wind, span }

// The ground's height is kept at posts this far apart.
pub const post_gap = 20 * span

// A floating isle is a triangle that hangs point down between these heights.
pub const isle_tip = 290 * span
pub const isle_top = 490 * span

// The air over the garden slows a carpet and sets it down.
const garden_air = Wind { forward: -1100, upward: -1300 }

// `answer` is the motif that gets a carpet past it.
pub table Kind | title: Str      | answer: Motif? | wind: Wind {
  cliff        | "Cliff"         | Motif.bird     | Wind {}
  headwind     | "Headwind"      | Motif.arrow    | Wind { forward: -2400, upward: -300 }
  squall       | "Squall"        | Motif.ward     | Wind { forward: -600, upward: -3400 }
  thermal      | "Warm air"      | none           | Wind { upward: 1200 }
  isle         | "Floating isle" | none           | Wind {}
}

pub data Feature { kind: Kind, from: Int, to: Int } where from < to

pub fn Feature.covers(self, x: Int) -> Bool { @from <= x < @to }
pub fn Feature.middle(self) -> Int { (@from + @to) / 2 }

pub type Ending = landed | fell_short | splashed | hit_cliff | hit_isle

// The features are in order and don't overlap. The garden starts at `garden`, and has no far edge.
pub data Landscape { posts: List<Int>, features: List<Feature>, garden: Int } where posts.size > 0

pub fn Landscape.ground_at(self, x: Int) -> Int {
  post = x.floor_div(post_gap)
  last = @posts.size - 1
  (left, right) = (@posts[post.clamp(0, last)], @posts[(post + 1).clamp(0, last)])
  left + (right - left) * x.floor_mod(post_gap) / post_gap
}

pub fn Landscape.feature_at(self, x: Int) -> Feature? {
  @features.first_where(feature => feature.covers(x))
}

// The feature that x is in, or else the next one.
pub fn Landscape.feature_ahead(self, x: Int) -> Feature? {
  @features.first_where(feature => x < feature.to)
}

pub fn Landscape.wind_at(self, x: Int) -> Wind {
  if x >= @garden { return garden_air }
  feature = @feature_at(x) else return Wind {}
  feature.kind.wind
}

// How a flight ends if it reaches this point, or none if that's open air.
pub fn Landscape.ending_at(self, x: Int, y: Int) -> Ending? {
  claim (result == Ending.landed) == (x >= @garden and y <= @ground_at(x))
  claim if result is none { y > @ground_at(x) }

  feature = @feature_at(x)
  if y > @ground_at(x) {
    return if feature is some(here) and is_in_isle(here, x, y) { Ending.hit_isle } else { none }
  }

  if x >= @garden { return Ending.landed }
  match feature?.kind {
    some(:cliff) => Ending.hit_cliff
    some(:headwind) => Ending.splashed  // Headwinds blow over lakes.
    else => Ending.fell_short
  }
}

fn is_in_isle(feature: Feature, x: Int, y: Int) -> Bool {
  off_center = (x - feature.middle()).abs()
  underside = isle_tip + (isle_top - isle_tip) * 2 * off_center / (feature.to - feature.from)
  feature.kind == :isle and underside <= y <= isle_top
}
