// The picture on one knot of each motif. A rug has hundreds, so each is stitched once and copied.
import browser
import ../rules/carpet { Motif }
import ./dyes { dye_of }
import ./pen { Pen }

const stitches = 11
const stitch_size = 6

const bird = """
  ...........
  .##........
  .###...##..
  ..###..#.#.
  ..########.
  ...#####...
  .######....
  .#..##.....
  ....#.#....
  ...........
  ...........
  """

const arrow = """
  ...........
  ...........
  ......#....
  ......##...
  .#.....##..
  ..########.
  .#.....##..
  ......##...
  ......#....
  ...........
  ...........
  """

const ward = """
  ...........
  .###...###.
  .#.#...#.#.
  .#########.
  ...#...#...
  ...#.#.#...
  ...#...#...
  .#########.
  .#.#...#.#.
  .###...###.
  ...........
  """

const plain = """
  ...........
  ...........
  ...........
  ...........
  .....#.....
  ....#.#....
  .....#.....
  ...........
  ...........
  ...........
  ...........
  """

table chart_of(motif: Motif) -> Str {
  :bird  => bird
  :arrow => arrow
  :ward  => ward
  :plain => plain
}

var light_tiles = Motif.all.map(motif => stitched(motif, dye_of(motif).field))
var deep_tiles = Motif.all.map(motif => stitched(motif, dye_of(motif).deep_field))

fn stitched(motif: Motif, field: Str) -> OffscreenCanvas {
  tile = OffscreenCanvas(stitches * stitch_size, stitches * stitch_size)
  pen = tile.get_context("2d") else panic("a new canvas has a 2D context")
  for row, line in chart_of(motif).lines() {
    for column, mark in line.bytes {
      (x, y) = (column * stitch_size, row * stitch_size)
      pen.fill_style = if mark == '#' { dye_of(motif).figure } else { field }
      pen.fill_rect(x, y, stitch_size, stitch_size)
      pen.fill_style = if (row + column) % 2 == 0 { "#00000020" } else { "#ffffff14" }
      pen.fill_rect(x, y + stitch_size - 2, stitch_size, 2)
    }
  }

  tile
}

pub fn draw(pen: Pen, motif: Motif, x: F64, y: F64, size: F64, is_deep: Bool = false) {
  tile = if is_deep { @deep_tiles[Int(motif)] } else { @light_tiles[Int(motif)] }
  pen.draw_image(tile, x, y, size, size)
}
