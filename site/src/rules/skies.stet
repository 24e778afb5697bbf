// Each sky has a number, which decides everything about it. The first few are lessons.
import random { Rng }
import ./carpet { Motif }
import ./landscape { Kind }

pub const sky_count = 999
pub type SkyNumber = Int where 1 <= it <= sky_count

pub data Sky { name: Text, advice: Text, features: List<Kind>, decoys: List<Motif> = [] }

pub const lessons: List<Sky> = [
  Sky {
    name: "First Feathers",
    advice: "Birds give lift. Pull as a cliff comes near, and let go once you're high enough.",
    features: [:cliff, :thermal, :cliff],
  },
  Sky {
    name: "The Salt Lakes",
    advice: "Arrows give speed. Save them for the lakes, where the wind would stop you dead.",
    features: [:headwind, :cliff, :headwind],
  },
  Sky {
    name: "Squall Country",
    advice: "Knots give a moment's shelter from any wind. Pull them just before the rain.",
    features: [:squall, :cliff, :headwind, :squall],
  },
  Sky {
    name: "The Apprentice's Rug",
    advice: "Plain wool does nothing. Burn through it in calm air, so the next stripe is ready.",
    features: [:headwind, :cliff, :squall, :thermal, :cliff],
    decoys: [:plain],
  },
  Sky {
    name: "The Hanging Isles",
    advice: "Stay low under the isles, and keep your birds for the cliffs behind them.",
    features: [:isle, :cliff, :headwind, :squall, :isle, :cliff],
    decoys: [:plain],
  },
  Sky {
    name: "The Long Night",
    advice: "Not every stripe is meant for something. Read the sky, and burn what you don't need.",
    features: [:cliff, :squall, :headwind, :isle, :cliff, :squall, :headwind],
    decoys: [:plain, :ward, :arrow],
  },
]

const moods: List<Text> = [
  "Amber", "Whispering", "Saffron", "Restless", "Glass", "Forgotten", "Copper", "Singing",
]

const places: List<Text> = ["Dunes", "Reach", "Passage", "Wastes", "Mile", "Steppe", "Crossing"]

pub fn sky_of(number: SkyNumber) -> Sky {
  if lessons.get(number - 1) is some(lesson) { return lesson }
  var rng = random.new(number)
  Sky {
    name: "The {moods[number % moods.size]} {places[number % places.size]}",
    advice: "A wild sky. The weaver has landed this very carpet here, so it can be done.",
    features: wild_features(edit rng),
    decoys: [:plain, :plain, :ward, :arrow],
  }
}

// There's weather between the two cliffs, so that a carpet has sunk again by the second.
fn wild_features(edit rng: Rng) -> List<Kind> {
  var weather: List<Kind> = [:squall, :headwind, :squall, :headwind, :thermal]
  rng.shuffle(edit weather)
  before = rng.below(3)
  approach: List<Kind> = if rng.below(2) == 0 { [:isle, :cliff] } else { [:cliff] }
  weather[..before] + [Kind.cliff] + weather[before..before + 2] + approach + weather[before + 2..4]
}
