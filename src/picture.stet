// A picture is a stack of layers over the stand's whole grid. It knows nothing of aisles, so a
// design keeps its proportions across them.
import ./figures { Figure }
import ./moves { Shift, unmoved }
import ./palette { Color, Palette }
import ./script { Count, Line }
import ./stamps { Stamp }
import ./stand { Spot }

pub type Slant = vertical | horizontal | diagonal

pub data Stripes { slant: Slant, width: Count, paints: List<Color?> } where paints.size >= 2

pub type Shape = fill(Color?) | stripes(Stripes) | figure(Figure) | stamp(Stamp)

// `line` is where the show file draws it, and `moved` is how far `fit` has taken it from there.
pub data Layer { line: Int, shape: Shape, moved: Shift = unmoved }

// The layers are in the order in which they're drawn, so the last is on top.
pub data Picture { layers: List<Layer> = [] }

pub fn Picture.color_at(self, spot: Spot) -> Color? {
  @layers[try @top_layer_at(spot)].shape.color_at(spot)
}

// The position of the layer that's seen at a spot.
pub fn Picture.top_layer_at(self, spot: Spot) -> Size? {
  @layers.find_last_where(layer => layer.shape.covers(spot))
}

// Whether a row is between the shape's top and its bottom.
pub fn Shape.spans_row(self, y: Int) -> Bool {
  match self {
    :fill(_) | :stripes(_) => true
    :figure(figure) => 0 <= y - figure.area.corner.y < figure.area.extent.height
    :stamp(stamp) => 0 <= y - stamp.corner.y < stamp.pixels.size * stamp.scale
  }
}

pub fn Shape.covers(self, spot: Spot) -> Bool {
  match self {
    :fill(_) | :stripes(_) => true
    :figure(figure) => figure.covers(spot)
    :stamp(stamp) => stamp.color_at(spot) is not none
  }
}

pub fn Shape.color_at(self, spot: Spot) -> Color? {
  match self {
    :fill(paint) => paint
    :stripes(stripes) => stripes.paints[stripes.band_at(spot).floor_mod(stripes.paints.size)]
    :figure(figure) => figure.paint
    :stamp(stamp) => stamp.color_at(spot)
  }
}

// Which stripe a spot is in, counted from 0.
pub fn Stripes.band_at(self, spot: Spot) -> Int {
  distance = match @slant {
    :vertical => spot.x
    :horizontal => spot.y
    :diagonal => spot.x + spot.y
  }

  distance / @width
}

// Reads the rest of a line such as `stripes vertical 4 verde branco`.
pub fn read_stripes(edit line: Line, colors: Palette) -> Stripes {
  slant = line.value("vertical, horizontal or diagonal", word => Slant.from_name(word))
  width = line.count("a width")
  var paints = List<Color?>()
  while paints.size < 2 or not line.is_done() { paints.push(colors.read_paint(edit line)) }
  Stripes { slant, width, paints }
}
