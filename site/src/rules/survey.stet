// Lays out a landscape that has the features asked for. Slopes are asked for in whole spans.
import random { Rng }
import ./glider { span }
import ./landscape { Feature, Kind, Landscape, are_in_order, post_gap }

const spans_per_post = post_gap / span
const lake_level = 56
const garden_level = 90

type Survey { posts: List<Int>, features: List<Feature> = [] } where posts.size > 0
  claim are_in_order(@features, (@posts.size - 1) * post_gap)

pub fn lay_out(kinds: [Kind], edit rng: Rng) -> Landscape {
  var survey = Survey { posts: [100 * span] }
  survey.add_dunes(260, edit rng)
  for kind in kinds {
    survey.add_dunes(rng.between(280, 380), edit rng)
    survey.add_feature(kind, edit rng)
    if kind == :cliff { survey.add_plateau(edit rng) }
  }

  survey.add_dunes(240, edit rng)
  survey.add_slope(garden_level, 200)
  Landscape(survey.posts, survey.features, survey.end())
}

fn Survey.end(self) -> Int { (@posts.size - 1) * post_gap }
fn Survey.height(self) -> Int { @posts[@posts.size - 1] }

fn Survey.add_feature(edit self, kind: Kind, edit rng: Rng) {
  if kind == :headwind { @add_slope(lake_level, 120) }
  from = @end()
  match kind {
    :cliff => @add_slope(rng.between(310, 420), 60)
    :headwind => @add_slope(lake_level, rng.between(400, 560))
    :squall => @add_dunes(rng.between(320, 480), edit rng)
    :thermal => @add_dunes(rng.between(240, 320), edit rng)
    :isle => @add_slope(70, rng.between(300, 360))
  }

  @features.push(Feature { kind, from, to: @end() })
}

// The top of a cliff, and the way down its far side.
fn Survey.add_plateau(edit self, edit rng: Rng) {
  @add_slope(@height() / span - 16, rng.between(180, 260))
  @add_slope(rng.between(120, 160), 240)
}

fn Survey.add_dunes(edit self, length: Int, edit rng: Rng) {
  @add_slope(rng.between(72, 96), length / 2)
  @add_slope(rng.between(100, 128), length / 2)
}

// The slope is an S-curve, so it's level at both ends and joins its neighbors smoothly.
fn Survey.add_slope(edit self, height: Int, length: Int) {
  start = @height()
  (rise, steps) = (height * span - start, length / spans_per_post)
  for step in 1..=steps {
    @posts.push(start + rise * step * step * (3 * steps - 2 * step) / steps.pow(3))
  }
}
