import ./model_picture { Art, Drawing, Place }
import ./model_stand { Layout, Small, Stairs, Venue }
import ./samples { stamps_of, stand_of }
import ./stamps { Stamp }
import ./stand_file

type Offset = Int where -6 <= it <= 6

fn lost_on(layout: Str, stamp: Stamp, shift: Shift) -> i128 {
  Crowd(stand_of(layout)).lost(stamp.blocks(), shift)
}

test "a spot is lost in an aisle, on an unusable seat, past a row's end and off each edge" {
  layout = "row B seats 2 aisle 1 seats 1\nrow A gap 1 seats 2\nunusable row B seats 2"
  dot = stamps_of("art at 1 1\nV\nend")[0]
  (columns, rows) = (each(-1..=4), each(-1..=2))
  has_fan = (columns, rows) is (0, 0) | (3, 0) | (1, 1) | (2, 1)
  expect lost_on(layout, dot, Shift { columns, rows }) == if has_fan { 0 } else { 1 }
}

test "the count is exact at the largest scale" {
  letter = stamps_of("text H verde scale 2147483647 at 1 1")[0]
  expect lost_on("rows 2-1 seats 5", letter, Shift { columns: 1, rows: 0 })
    == i128(2147483647 * 2147483647) * 17 - 8
}

test "the spots that are lost are those that no fan shows" (
  layout: Layout,
  stairs: Stairs,
  art: Art,
  scale: Small,
  columns: Offset,
  rows: Offset,
) {
  venue = Venue(layout, stairs)
  drawing = Drawing.art(art, scale, Place { column: 2, row: 1 }, none)
  spots = drawing.marks(venue)[0].spots
  shown = venue.fans.count(fan => spots.has((fan.x - columns, fan.y - rows)))
  colors = "color 0 a #000000\ncolor 1 b #000001\ncolor 2 c #000002\n"
    + "color 3 d #000003\ncolor 4 e #000004\n"
  blocks = stamps_of(colors + drawing.source())[0].blocks()
  expect Crowd(stand_file.parse(venue.file)).lost(blocks, Shift { columns, rows })
    == spots.size - shown
}
