// How a flight is written down, in a link or in the browser's storage. It's just the tick in which
// each knot went, since that decides all the rest. It doesn't say how the flight ended.
import codec
import crc
import ./carpet { most_knots }

const checksum_size = 4

// The checksum shows up a code that's been cut short or damaged, which might otherwise still land,
// as a flight that nobody flew. Hex has no punctuation for a chat program to trim from a link.
pub fn encode(knot_ticks: [u16]) -> Text {
  claim result.size == 4 * knot_ticks.size + 8
  claim if knot_ticks.size <= most_knots { decode(result) == knot_ticks }

  var bytes = List<u8>()
  for done, tick in knot_ticks {
    invariant bytes.size == 2 * done
      and every knot in 0..done { bytes.be16(2 * knot) == knot_ticks[knot] }

    bytes.put_be16(tick)
  }

  bytes.put_be32(crc.crc32(0, bytes))
  codec.hex(bytes)
}

pub fn decode(code: Str) -> List<u16>? {
  bytes = try codec.from_hex(code)
  size = bytes.size - checksum_size
  if size < 0 or size % 2 != 0 or size > 2 * most_knots { return none }
  if bytes.be32(size) != crc.crc32(0, bytes[..size]) { return none }
  List.filled_by(size / 2, knot => bytes.be16(2 * knot) else panic("each knot has two bytes"))
}

test "a code reads back as the ticks that it was made from" (knot_ticks: List<u16>) {
  expect decode(encode(knot_ticks)) == (if knot_ticks.size <= 320 { knot_ticks } else { none })
}

test "the largest carpet's code leaves 700 characters for the rest of a link" {
  knot_ticks = List.filled(320, u16(65_535))
  expect encode(knot_ticks).size < 1300 and decode(encode(knot_ticks)) == knot_ticks
  expect decode(encode(knot_ticks + [u16(0)])) is none
}

test "a code that's cut short, or has any one digit changed, can't be read" {
  code = encode([180, 184, 756, 760])
  for at in 0..code.size {
    expect decode(code[..at]) is none
    for digit in "0123456789abcdefx".chars {
      changed = "{code[..at]}{digit}{code[at + 1..]}"
      expect changed == code or decode(changed) is none
    }
  }
}

// Links that have been sent, and flights that are kept, depend on this staying as it is.
expect encode([180, 756]) == "00b402f46bf5dd57"
