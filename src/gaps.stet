// Finds the details of a design that fall where nobody can hold them up.
import ./picture { Picture, Shape }
import ./show { Scene, Show }
import ./stand { Extent, Row, Spot, Stand }

// `line` is where the show file draws the detail.
pub data Warning { line: Int, message: Text }

table Gap      | words: Str {
  aisle        | "in an aisle"
  unusable     | "on an unusable seat"
  past_row_end | "past the end of a row"
}

// What's at each column of a row, or none where there's a fan. A row with no seats is a walkway.
fn gaps_in(row: Row, width: Int) -> List<Gap?> {
  var gaps: List<Gap?> = List.filled(width, some(Gap.aisle))
  if row.seats.first() is some(first) and row.seats.last() is some(last) {
    for x in 0..width {
      if not (first.spot.x <= x <= last.spot.x) { gaps[x] = :past_row_end }
    }
  }

  for seat in row.seats {
    gaps[seat.spot.x] = if seat.is_usable { none } else { :unusable }
  }

  gaps
}

data Loss { spot: Spot, gap: Gap }

// How many spots a detail is on top at, and those of them that have no fan.
data Coverage { spots: Int = 0, losses: List<Loss> = [] }

// A detail is a whole layer, or one of its stripes.
data Detail { layer: Size, stripe: Int = 0 }

fn survey(drawing: Picture, seating: Stand) -> Map<Detail, Coverage> {
  var details = Map<Detail, Coverage>()
  for y, row in seating.rows {
    for x, ground in gaps_in(row, seating.extent.width) {
      spot = Spot { x, y }
      layer = drawing.top_layer_at(spot) else continue
      detail = match drawing.layers[layer].shape {
        :stripes(_) if ground == :past_row_end => continue  // Stripes end where the stand does.
        :stripes(stripes) => Detail { layer, stripe: stripes.band_at(spot) }
        :fill(_) | :figure(_) | :stamp(_) => Detail { layer }
      }

      edit coverage = details.get_or_insert(detail, Coverage {})
      coverage.spots += 1
      if ground is some(gap) { coverage.losses.push(Loss { spot, gap }) }
    }
  }

  details
}

// One lost pixel can turn a letter into another, but the eye carries a plain shape across an aisle.
fn is_spoiled(shape: Shape, coverage: Coverage) -> Bool {
  match shape {
    :fill(_) => false
    :stripes(_) | :figure(_) => 2 * coverage.losses.size >= coverage.spots
    :stamp(_) => not coverage.losses.is_empty()
  }
}

fn runs_off(shape: Shape, grid: Extent) -> Bool {
  match shape {
    :fill(_) | :stripes(_) => false
    :figure(figure) => not figure.area.fits(grid)
    :stamp(stamp) => not stamp.fits(grid)
  }
}

fn Detail.warning(self, scene: Scene, problem: Str) -> Warning {
  layer = scene.picture.layers[@layer]
  name: Text = match layer.shape {
    :fill(_) => "the fill"
    :stripes(_) => "stripe {@stripe + 1}"
    :figure(figure) => "the {figure.outline.name}"
    :stamp(stamp) => stamp.name
  }

  Warning { line: layer.line, message: "in {scene.name}, {name} {problem}" }
}

fn Coverage.describe(self, seating: Stand) -> Text {
  var causes = List<Text>()
  for gap in Gap.all {
    count = @losses.count(loss => loss.gap == gap)
    if count > 0 { causes.push("{count} {gap.words}") }
  }

  first = @losses[0].spot
  "loses {@losses.size} of {@spots.with_noun("spot", "spots")} ({causes.join(", ")}), "
    + "from row {seating.rows[first.y].name} column {first.x + 1}"
}

// In the order of the show file.
pub fn warnings(design: Show, seating: Stand) -> List<Warning> {
  var found = List<Warning>()
  for scene in design.scenes {
    for layer, drawn in scene.picture.layers {
      if runs_off(drawn.shape, seating.extent) {
        found.push(Detail { layer }.warning(scene, "runs off the edge of the stand"))
      }
    }

    details = survey(scene.picture, seating).entry_list()
    for entry in details.sorted_by(each => (each.key.layer, each.key.stripe)) {
      if is_spoiled(scene.picture.layers[entry.key.layer].shape, entry.value) {
        found.push(entry.key.warning(scene, entry.value.describe(seating)))
      }
    }
  }

  found.sorted_by(warning => warning.line)
}
