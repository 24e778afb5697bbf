import ../rules/skies { SkyNumber }
import ./pen { Pen }

pub table Hour | zenith: Literal | sky: Literal | horizon: Literal | hills: Literal | rock: Literal
    | shade: Literal | rim: Literal | is_dark: Bool {
  dawn      | "#4b5fa8" | "#d99bb0" | "#ffdca8" | "#8a6096" | "#d08a66" | "#5c3350" | "#ffd9a6" | false
  noon      | "#2673b8" | "#7cc0dd" | "#f6efd2" | "#7793b0" | "#e6b877" | "#8d5738" | "#fff0c2" | false
  afternoon | "#2f7a8c" | "#93bfb0" | "#f8dc96" | "#6f8178" | "#cf9852" | "#61402f" | "#ffe3a0" | false
  sunset    | "#43296e" | "#cf5b70" | "#ffbb62" | "#75305f" | "#b5563f" | "#3e1d3a" | "#ffb679" | false
  dusk      | "#171a4c" | "#60458f" | "#ee9a90" | "#382a66" | "#80507a" | "#241839" | "#f2a9a2" | true
  night     | "#080d2b" | "#182d62" | "#42709a" | "#14214a" | "#475489" | "#121632" | "#a9c2f0" | true
}

// The lessons run from dawn to night, and the wild skies go round the clock again.
pub fn hour_of(number: SkyNumber) -> Hour { Hour.all[(number - 1) % Hour.all.size] }

// The part of the world that one frame shows. Its pen draws in spans, and its y axis points up.
// `seconds` moves whatever sways or twinkles.
pub data Shot { pen: Pen, hour: Hour, left: F64, right: F64, top: F64, seconds: F64 }

pub fn Shot.width(self) -> F64 { @right - @left }

// This allows a margin, since clouds and towers reach past the place where they stand.
pub fn Shot.shows(self, from: F64, to: F64) -> Bool { to > @left - 200.0 and from < @right + 200.0 }
