// The ground and the weather between the loom and the garden where a flight should end.
import ./carpet { Motif }
import ./glider { Wind, span }

// The ground's height is kept at posts this far apart.
pub const post_gap = 20 * span

// A floating isle is a triangle that hangs point down between these heights.
pub const isle_tip = 290 * span
pub const isle_top = 490 * span

// The air over the garden slows a carpet and sets it down.
const garden_air = Wind { forward: -1100, upward: -1300 }

// `answer` is the motif that gets a carpet past it.
pub table Kind | title: Str      | answer: Motif? | wind: Wind {
  cliff        | "Cliff"         | Motif.bird     | Wind {}
  headwind     | "Headwind"      | Motif.arrow    | Wind { forward: -2400, upward: -300 }
  squall       | "Squall"        | Motif.ward     | Wind { forward: -600, upward: -3400 }
  thermal      | "Warm air"      | none           | Wind { upward: 1200 }
  isle         | "Floating isle" | none           | Wind {}
}

pub data Feature { kind: Kind, from: Int, to: Int } where from < to

pub fn Feature.covers(self, x: Int) -> Bool { @from <= x < @to }
pub fn Feature.middle(self) -> Int { (@from + @to) / 2 }

pub type Ending = landed | fell_short | splashed | hit_cliff | hit_isle

// The garden starts at `garden`, and has no far edge.
pub type Landscape {
  pub readonly posts: List<Int>,
  pub readonly features: List<Feature>,
  pub readonly garden: Int,
} where posts.size > 0
  claim are_in_order(@features, @garden)

pub fn Landscape.new(
  take posts: List<Int>,
  take features: List<Feature>,
  garden: Int,
) -> Landscape {
  proved require are_in_order(features, garden)

  Landscape { posts, features, garden }
}

// No feature overlaps another, or reaches past `end`. So none can hide another's rock or wind.
pub spec fn are_in_order(features: [Feature], end: Int) -> Bool {
  every later in 0..features.size {
    features[later].to <= end
      and every earlier in 0..later { features[earlier].to <= features[later].from }
  }
}

pub spec fn Landscape.is_in(self, kind: Kind, x: Int) -> Bool {
  any feature in @features { feature.kind == kind and feature.from <= x < feature.to }
}

// An isle widens evenly from nothing at its tip to its whole width at its top. Its underside is
// rounded down to a whole number.
pub spec fn Feature.has_rock_at(self, x: Int, y: Int) -> Bool {
  off_center = (x - (@from + @to) / 2).abs()
  @kind == :isle
    and @from <= x < @to
    and y <= isle_top
    and 2 * off_center * (isle_top - isle_tip) < (@to - @from) * (y + 1 - isle_tip)
}

pub spec fn Landscape.is_in_an_isle(self, x: Int, y: Int) -> Bool {
  any feature in @features { feature.has_rock_at(x, y) }
}

// The ground runs straight from each post to the next, and is level beyond the first and the last.
pub spec fn Landscape.height_at(self, x: Int) -> Int {
  before = x / post_gap
  if x < 0 { return @posts[0] }
  if before >= @posts.size - 1 { return @posts[@posts.size - 1] }
  @posts[before] + (@posts[before + 1] - @posts[before]) * (x % post_gap) / post_gap
}

pub spec fn Landscape.is_open_air(self, x: Int, y: Int) -> Bool {
  y > @height_at(x) and not @is_in_an_isle(x, y)
}

pub spec fn Landscape.is_on_the_lawn(self, x: Int, y: Int) -> Bool {
  x >= @garden and y <= @height_at(x)
}

pub fn Landscape.ground_at(self, x: Int) -> Int {
  claim result == @height_at(x)

  post = x.floor_div(post_gap)
  last = @posts.size - 1
  (left, right) = (@posts[post.clamp(0, last)], @posts[(post + 1).clamp(0, last)])
  left + (right - left) * x.floor_mod(post_gap) / post_gap
}

pub fn Landscape.feature_at(self, x: Int) -> Feature? {
  @features.first_where(feature => feature.covers(x))
}

// The feature that x is in, or else the next one.
pub fn Landscape.feature_ahead(self, x: Int) -> Feature? {
  @features.first_where(feature => x < feature.to)
}

pub fn Landscape.wind_at(self, x: Int) -> Wind {
  claim every feature in @features {
    if feature.from <= x < feature.to { result == feature.kind.wind }
  }

  claim if x >= @garden { result == garden_air }
  claim if x < @garden and every kind: Kind { not @is_in(kind, x) } { result == Wind {} }

  if x >= @garden { return garden_air }
  feature = @feature_at(x) else return Wind {}
  feature.kind.wind
}

// How a flight ends if it reaches this point, or none if that's open air.
pub fn Landscape.ending_at(self, x: Int, y: Int) -> Ending? {
  spec is_down = y <= @height_at(x)
  claim (result is none) == @is_open_air(x, y)
  claim (result == Ending.landed) == @is_on_the_lawn(x, y)
  claim (result == Ending.hit_cliff) == (is_down and @is_in(:cliff, x))
  claim (result == Ending.splashed) == (is_down and @is_in(:headwind, x))
  claim (result == Ending.hit_isle) == (not is_down and @is_in_an_isle(x, y))

  feature = @feature_at(x)
  if y > @ground_at(x) {
    return if feature is some(here) and is_in_isle(here, x, y) { Ending.hit_isle } else { none }
  }

  if x >= @garden { return Ending.landed }
  match feature?.kind {
    some(:cliff) => Ending.hit_cliff
    some(:headwind) => Ending.splashed  // Headwinds blow over lakes.
    else => Ending.fell_short
  }
}

fn is_in_isle(feature: Feature, x: Int, y: Int) -> Bool {
  claim if feature.covers(x) { result == feature.has_rock_at(x, y) }

  off_center = (x - feature.middle()).abs()
  underside = isle_tip + (isle_top - isle_tip) * 2 * off_center / (feature.to - feature.from)
  feature.kind == :isle and underside <= y <= isle_top
}
