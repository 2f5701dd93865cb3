// Finds the details of a design that fall where nobody can hold them up, or that fitting hides.
import ./hiding
import ./picture { Layer, Picture, Shape }
import ./show { Scene, Show }
import ./stand { Extent, Row, Spot, Stand }

// `line` is where the show file draws the detail.
pub data Warning { line: Int, message: Text }

table Gap      | words: Str {
  aisle        | "in an aisle"
  unusable     | "on an unusable seat"
  past_row_end | "past the end of a row"
}

// What's at each column of a row, or none where there's a fan. A row with no seats is a walkway.
fn gaps_in(row: Row, width: Int) -> List<Gap?> {
  claim result.size == max(width, 0)
  claim every x, gap in result {
    if gap is none {
      any seat in row.seats { seat.is_usable and seat.spot.x == x }
    }
  }

  var gaps: List<Gap?> = List.filled(width, some(Gap.aisle))
  if row.seats.first() is some(first) and row.seats.last() is some(last) {
    for x in 0..width {
      if not (first.spot.x <= x <= last.spot.x) { gaps[x] = :past_row_end }
    }
  }

  for seat in row.seats {
    gaps[seat.spot.x] = if seat.is_usable { none } else { :unusable }
  }

  gaps
}

data Loss { spot: Spot, gap: Gap }

// How many spots a detail is on top at, and those of them that have no fan.
data Coverage { spots: Int = 0, losses: List<Loss> = [] }

// A detail is a whole layer, or one of its stripes.
data Detail { layer: Size, stripe: Int = 0 }

spec fn has_fan(seating: Stand, spot: Spot) -> Bool {
  any row in seating.rows {
    any seat in row.seats { seat.is_usable and seat.spot == spot }
  }
}

// The position of the letter or art that's on top at a spot of the stand, if no fan is there.
spec fn stamp_lost_at(drawing: Picture, seating: Stand, spot: Spot) -> Size? {
  if not seating.extent.has(spot) or has_fan(seating, spot) { return none }
  layer = try drawing.top_layer_at(spot)
  if drawing.layers[layer].shape is :stamp(_) { layer } else { none }
}

spec fn is_surveyed(
  details: Map<Detail, Coverage>,
  drawing: Picture,
  seating: Stand,
  spot: Spot,
) -> Bool {
  layer = stamp_lost_at(drawing, seating, spot) else return true
  details.get(Detail { layer }) is some(coverage) and coverage.losses.size > 0
}

fn survey(drawing: Picture, seating: Stand) -> Map<Detail, Coverage> {
  claim every spot: Spot { is_surveyed(result, drawing, seating, spot) }

  var details = Map<Detail, Coverage>()
  for y, row in seating.rows {
    for x, ground in gaps_in(row, seating.extent.width) {
      invariant every done: Spot {
        (done.y, done.x) >= (y, x) or is_surveyed(details, drawing, seating, done)
      }

      spot = Spot { x, y }
      layer = drawing.top_layer_at(spot) else continue
      detail = match drawing.layers[layer].shape {
        :stripes(_) if ground == :past_row_end => continue  // Stripes end where the stand does.
        :stripes(stripes) => Detail { layer, stripe: stripes.band_at(spot) }
        :fill(_) | :figure(_) | :stamp(_) => Detail { layer }
      }

      edit coverage = details.get_or_insert(detail, Coverage {})
      coverage.spots += 1
      if ground is some(gap) { coverage.losses.push(Loss { spot, gap }) }
    }
  }

  details
}

// One lost pixel can turn a letter into another, but the eye carries a plain shape across an aisle.
fn is_spoiled(shape: Shape, coverage: Coverage) -> Bool {
  match shape {
    :fill(_) => false
    :stripes(_) | :figure(_) => 2 * coverage.losses.size >= coverage.spots
    :stamp(_) => not coverage.losses.is_empty()
  }
}

fn runs_off(shape: Shape, grid: Extent) -> Bool {
  match shape {
    :fill(_) | :stripes(_) => false
    :figure(figure) => not figure.area.fits(grid)
    :stamp(stamp) => not stamp.fits(grid)
  }
}

fn Detail.warning(self, scene: Scene, problem: Str) -> Warning {
  layer = scene.picture.layers[@layer]
  name: Text = match layer.shape {
    :fill(_) => "the fill"
    :stripes(_) => "stripe {@stripe + 1}"
    :figure(figure) => "the {figure.outline.name}"
    :stamp(stamp) => stamp.name
  }

  Warning { line: layer.line, message: "in {scene.name}, {name} {problem}" }
}

fn Coverage.describe(self, seating: Stand) -> Text {
  var causes = List<Text>()
  for gap in Gap.all {
    count = @losses.count(loss => loss.gap == gap)
    if count > 0 { causes.push("{count} {gap.words}") }
  }

  first = @losses[0].spot
  "loses {@losses.size} of {@spots.with_noun("spot", "spots")} ({causes.join(", ")}), "
    + "from row {seating.rows[first.y].name} column {first.x + 1}"
}

spec fn mentions(found: [Warning], line: Int) -> Bool {
  any warning in found { warning.line == line }
}

// Each letter or piece of art that has a pixel beyond the stand is mentioned.
spec fn mentions_overhangs(found: [Warning], layers: [Layer], grid: Extent) -> Bool {
  every drawn in layers {
    every spot: Spot {
      if drawn.shape is :stamp(stamp)
          and stamp.pixel_at(spot.x, spot.y) is not none
          and not grid.has(spot) {
        mentions(found, drawn.line)
      }
    }
  }
}

// So is each that has one in an aisle, on an unusable seat or past the end of a row.
spec fn mentions_losses(found: [Warning], drawing: Picture, seating: Stand) -> Bool {
  every spot: Spot {
    if stamp_lost_at(drawing, seating, spot) is some(layer) {
      mentions(found, drawing.layers[layer].line)
    }
  }
}

// And each that fitting has hidden more of.
spec fn mentions_hidden(found: [Warning], drawing: Picture, grid: Extent) -> Bool {
  every layer, drawn in drawing.layers {
    if hiding.is_hidden_more(drawing, layer, grid) { mentions(found, drawn.line) }
  }
}

fn overhangs(scene: Scene, grid: Extent) -> List<Warning> {
  claim mentions_overhangs(result, scene.picture.layers, grid)

  var found = List<Warning>()
  for layer, drawn in scene.picture.layers {
    if runs_off(drawn.shape, grid) {
      found.push(Detail { layer }.warning(scene, "runs off the edge of the stand"))
    }
  }

  found
}

fn spoiled_details(scene: Scene, seating: Stand) -> List<Warning> {
  claim mentions_losses(result, scene.picture, seating)

  var found = List<Warning>()
  details = survey(scene.picture, seating).entry_list()
  in_order = details.sorted_by(each => (each.key.layer, each.key.stripe))
  for at, entry in in_order {
    invariant every done in in_order[..at] {
      if scene.picture.layers.get(done.key.layer) is some(drawn)
          and drawn.shape is :stamp(_)
          and done.value.losses.size > 0 {
        mentions(found, drawn.line)
      }
    }

    if is_spoiled(scene.picture.layers[entry.key.layer].shape, entry.value) {
      found.push(entry.key.warning(scene, entry.value.describe(seating)))
    }
  }

  found
}

fn hidden_letters(scene: Scene, grid: Extent) -> List<Warning> {
  claim mentions_hidden(result, scene.picture, grid)

  var found = List<Warning>()
  for hidden in hiding.by_fitting(scene.picture.layers, grid) {
    (now, was) = (hidden.now.with_noun("spot", "spots"), hidden.was.with_commas())
    problem = "has {now} hidden after fitting (was {was})"
    found.push(Detail { layer: hidden.layer }.warning(scene, problem))
  }

  found
}

// In the order of the show file.
pub fn warnings(design: Show, seating: Stand) -> List<Warning> {
  // If part of a letter lands where nobody can hold it up, the organizers are told.
  claim every scene in design.scenes {
    mentions_overhangs(result, scene.picture.layers, seating.extent)
      and mentions_losses(result, scene.picture, seating)
  }

  // If fitting hides more of a letter than was hidden as written, they're told too.
  claim every scene in design.scenes { mentions_hidden(result, scene.picture, seating.extent) }

  var found = List<Warning>()
  for scene in design.scenes {
    found += overhangs(scene, seating.extent)
    found += spoiled_details(scene, seating)
    found += hidden_letters(scene, seating.extent)
  }

  found.sorted_by(warning => warning.line)
}
