// A carpet is one thread, tied into knots. It's woven from the back, a row at a time, and it comes
// undone in the same order.

pub const knots_per_row = 5

// No course has a larger carpet, and up to this size every row makes a difference to the glide.
pub const most_knots = 320

// The brief calls both a stitch and the sheltering motif a knot. In the code a knot is always a
// stitch, and the motif is a ward.
pub table Motif | plural: Str {
  bird          | "birds"
  arrow         | "arrows"
  ward          | "knots"
  plain         | "plain wool"
}

pub type Carpet { pub readonly knots: List<Motif>, pub readonly unravelled: Int }
  claim 0 <= @unravelled <= @knots.size

// The knots are given in weaving order.
pub fn Carpet.new(knots: [Motif]) -> Carpet {
  claim result.knots == knots and result.unravelled == 0

  Carpet { knots, unravelled: 0 }
}

// How many knots are still intact.
pub fn Carpet.area(self) -> Size {
  claim result == @knots[@unravelled..].size

  @knots.size - @unravelled
}

pub fn Carpet.next_knot(self) -> Motif? { @knots.get(@unravelled) }

// Undoes the earliest knot that's still tied, and returns its motif.
pub fn Carpet.unravel(edit self) -> Motif? {
  claim @knots == old @knots
  claim result == @knots.get(old @unravelled)
  claim (result is none) == (old @area() == 0)
  claim @unravelled == old @unravelled + (if result is none { 0 } else { 1 })

  motif = try @next_knot()
  @unravelled += 1
  motif
}

// How many knots are left before the motif changes.
pub fn Carpet.left_in_stripe(self) -> Int {
  motif = @next_knot() else return 0
  @knots[@unravelled..].find_where(other => other != motif) else @area()
}

// Rows count from the back of the carpet, and columns from its far edge.
pub data Place { row: Int, column: Int }

// Where a knot lies. The thread turns round at the end of each row, as a shuttle does.
pub fn place_of(knot: Size) -> Place {
  claim 0 <= result.column < knots_per_row

  (row, along) = (knot / knots_per_row, knot % knots_per_row)
  Place { row, column: if row % 2 == 0 { along } else { knots_per_row - 1 - along } }
}

// Each knot touches the one before it, so unravelling never leaves a hole or a loose island.
pub proof fn the_thread_is_unbroken(knot: Size, next: Size) {
  require next == knot + 1

  spec here = place_of(knot)
  spec there = place_of(next)
  claim there.row >= here.row
  claim (there.row - here.row) + (there.column - here.column).abs() == 1
}
