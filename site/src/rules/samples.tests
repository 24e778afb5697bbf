// Small landscapes for other tests to fly over. Their lengths are given in spans.
import ./glider { span }
import ./landscape { Feature, Kind, Landscape }

pub fn feature(kind: Kind, from: Int, to: Int) -> Feature {
  Feature { kind, from: from * span, to: to * span }
}

pub fn flats(garden: Int, features: [Feature] = []) -> Landscape {
  Landscape([60 * span], features, garden * span)
}
