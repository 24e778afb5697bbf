// The most seals that one flight has earned in each sky, which the browser remembers.
import json { Json }
import storage
import ./rules/skies { SkyNumber, sky_count }

data Entry { sky: Int, seals: Int }
Entry is Json

data Logbook { entries: List<Entry> = [] }
Logbook is Json

fn Logbook.seals_in(self, sky: Int) -> Int {
  @entries.first_where(entry => entry.sky == sky)?.seals else 0
}

fn Logbook.record(edit self, sky: Int, seals: Int) {
  claim @seals_in(sky) == max(old @seals_in(sky), seals)
  claim every other: Int {
    other == sky or @seals_in(other) == (old self).seals_in(other)
  }

  if seals <= @seals_in(sky) { return }
  @entries.retain(entry => entry.sky != sky)
  @entries.push(Entry { sky, seals })
}

// The skies that have been landed, in order.
fn Logbook.landed(self) -> List<SkyNumber> {
  claim every sky in 1..=sky_count { result.has(sky) == (@seals_in(sky) > 0) }
  claim every place in 1..result.size { result[place - 1] < result[place] }

  var skies = List<SkyNumber>()
  for sky in 1..=sky_count {
    if @seals_in(sky) > 0 { skies.push(sky) }
  }

  skies
}

// The lowest-numbered sky that hasn't been landed, or else the first.
fn Logbook.next_to_fly(self) -> SkyNumber {
  claim every sky in 1..result { @seals_in(sky) > 0 }
  claim if @seals_in(result) > 0 {
    result == 1 and every sky in 1..=sky_count { @seals_in(sky) > 0 }
  }

  for sky in 1..=sky_count {
    if @seals_in(sky) <= 0 { return sky }
  }

  1
}

live saved = storage.slot("logbook", Logbook {})

pub fn seals_in(sky: Int) -> Int { @saved.value.seals_in(sky) }

pub fn record(sky: SkyNumber, seals: Int) { @saved.change(it => it.record(sky, seals)) }

pub fn landed() -> List<SkyNumber> { @saved.value.landed() }

pub fn next_to_fly() -> SkyNumber { @saved.value.next_to_fly() }

test "a worse flight never replaces a better one, in its own sky or another" {
  var book = Logbook {}
  for (sky, seals) in [(1, 1), (2, 2), (1, 3), (1, 2), (2, 0)] { book.record(sky, seals) }
  expect [1, 2, 3].map(sky => book.seals_in(sky)) == [3, 2, 0]
}
