// The most seals that one flight has earned in each sky, which the browser remembers.
import json { Json }
import storage
import ./rules/skies { SkyNumber, lessons }

data Entry { sky: Int, seals: Int }
Entry is Json

data Logbook { entries: List<Entry> = [] }
Logbook is Json

fn Logbook.best(self, sky: Int) -> Int {
  @entries.first_where(entry => entry.sky == sky)?.seals else 0
}

fn Logbook.record(edit self, sky: Int, seals: Int) {
  claim @best(sky) == max(old @best(sky), seals)
  claim every other: Int { other == sky or @best(other) == (old self).best(other) }

  if seals <= @best(sky) { return }
  @entries.retain(entry => entry.sky != sky)
  @entries.push(Entry { sky, seals })
}

live saved = storage.slot("logbook", Logbook {})

pub fn best(sky: Int) -> Int { @saved.value.best(sky) }

pub fn record(sky: SkyNumber, seals: Int) { @saved.change(it => it.record(sky, seals)) }

// The first lesson that hasn't been landed, or else the first wild sky.
pub fn next_to_fly() -> SkyNumber {
  for sky in 1..=lessons.size {
    if best(sky) == 0 { return sky }
  }

  lessons.size + 1
}

test "a worse flight never replaces a better one, in its own sky or another" {
  var book = Logbook {}
  for (sky, seals) in [(1, 1), (2, 2), (1, 3), (1, 2), (2, 0)] { book.record(sky, seals) }
  expect [1, 2, 3].map(sky => book.best(sky)) == [3, 2, 0]
}
