import ../rules/carpet { Motif }

// A motif is woven in `figure` on a field of two tones, and trails `thread` across the sky.
pub data Dye { field: Literal, deep_field: Literal, figure: Literal, thread: Literal }

pub table dye_of(motif: Motif) -> Dye {
  :bird  => Dye { field: "#14858c", deep_field: "#0f6f7a", figure: "#f4fbef", thread: "#4ff0e0" }
  :arrow => Dye { field: "#c2372b", deep_field: "#a62826", figure: "#ffd166", thread: "#ff6a45" }
  :ward  => Dye { field: "#5540a8", deep_field: "#42308c", figure: "#ecd9ff", thread: "#c9a2ff" }
  :plain => Dye { field: "#dcc9a0", deep_field: "#d0bb8f", figure: "#b39b6d", thread: "#f3e6c4" }
}

pub const border_red = "#5e1424"
pub const ghost_blue = "#8fbcff"
pub const gold = "#f0b94d"
pub const ivory = "#fbf0d8"
