// A length of yarn wrapped back and forth into rows. Both sweaters are a Cloth.
import ./color { Color }

pub type Width = Size where it >= 1

// Columns count from the left, and rows from the hem up.
pub data Spot { column: Int, row: Int }

pub fn Spot.moved(self, columns: Int, rows: Int) -> Spot {
  Spot { column: @column + columns, row: @row + rows }
}

// The edge where the yarn begins. A sweater unravels from its collar, and is knitted from its hem.
pub type Edge = collar | hem

// `stitches` is in the yarn's order, and has none where a stitch is gone. The yarn begins at the
// right, as a knitter does, and the last row may be short.
pub data Cloth { stitches: List<Color?>, width: Width, starts_at: Edge }

pub fn Cloth.height(self) -> Size {
  // Every stitch fits, and no row is empty.
  claim (result - 1) * @width < @stitches.size <= result * @width

  @stitches.size.ceil_div(@width)
}

// Returns which way the yarn runs in this row: -1 for leftward, and 1 for rightward.
pub fn Cloth.direction(self, row: Int) -> Int {
  if @counted_from_start(row) % 2 == 0 { -1 } else { 1 }
}

// Converts a row to the number of rows that the yarn fills before it, and also converts that back.
fn Cloth.counted_from_start(self, row: Int) -> Int {
  match @starts_at {
    :hem => row
    :collar => @height() - 1 - row
  }
}

pub fn Cloth.spot_of(self, index: Size) -> Spot {
  require index < @stitches.size

  row = @counted_from_start(index / @width)
  along = index % @width
  Spot { column: if @direction(row) > 0 { along } else { @width - 1 - along }, row }
}

// Returns how far along the yarn this spot is, or none if it's outside the cloth.
pub fn Cloth.index_at(self, spot: Spot) -> Size? {
  if not (0 <= spot.column < @width and 0 <= spot.row < @height()) { return none }
  along = if @direction(spot.row) > 0 { spot.column } else { @width - 1 - spot.column }
  index = @counted_from_start(spot.row) * @width + along
  if index < @stitches.size { index } else { none }
}

pub fn Cloth.color_at(self, spot: Spot) -> Color? { @stitches[try @index_at(spot)] }

pub fn Cloth.is_woolly_at(self, spot: Spot) -> Bool {
  claim result
    == (@index_at(spot) is some(index) and @stitches[index] is some(:cream | :gold | :rose))

  @color_at(spot) is some(color) and color.is_woolly
}

// Reads a knitting chart, which has a letter for each stitch and begins with the collar. Returns
// the colors in the order that they unravel.
pub fn unravel_chart(chart: [Str]) -> List<Color> {
  var colors = List<Color>()
  for line_number, line in chart {
    letters = if line_number % 2 == 0 { line.char_list().reversed() } else { line.char_list() }
    for letter in letters {
      colors.push(Color.from_letter(letter) else panic("a chart has an unknown letter"))
    }
  }

  colors
}

// Every stitch has a spot of its own, and every spot has at most one stitch.
pub proof fn each_stitch_has_one_spot(cloth: Cloth, index: Size, spot: Spot) {
  require index < cloth.stitches.size
  claim (cloth.index_at(spot) == index) == (cloth.spot_of(index) == spot)
}

// The yarn begins at the right of its first row, and sets off to the left.
pub proof fn yarn_begins_in_a_corner(cloth: Cloth) {
  require cloth.stitches.size > 0

  spec first = cloth.spot_of(0)
  claim first.column == cloth.width - 1 and cloth.direction(first.row) == -1
  claim first.row == if cloth.starts_at == :hem { 0 } else { cloth.height() - 1 }
}

// The yarn runs along a row as far as the side, steps to the next row there, and turns around.
pub proof fn yarn_goes_back_and_forth(cloth: Cloth, index: Size) {
  require index + 1 < cloth.stitches.size

  spec here = cloth.spot_of(index)
  spec next = cloth.spot_of(index + 1)
  spec direction = cloth.direction(here.row)
  claim if 0 <= here.column + direction < cloth.width {
    next == here.moved(direction, 0)
  } else {
    next == here.moved(0, if cloth.starts_at == :hem { 1 } else { -1 })
      and cloth.direction(next.row) == -direction
  }
}
