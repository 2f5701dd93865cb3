// Words the warnings: about what runs off the stand, what falls into gaps, and what fitting hides.
part warnings_proofs

import ./damage
import ./gaps { Coverage, Detail, Gap }
import ./hiding
import ./picture { Layer, Picture, Shape }
import ./show { Scene, Show }
import ./stand { Extent, Spot, Stand }

// `line` is where the show file draws the detail.
pub data Warning { line: Int, message: Text }

// In the order of the show file.
pub fn for_show(design: Show, seating: Stand) -> List<Warning> {
  // If part of a letter lands where nobody can hold it up, the organizers are told.
  claim every scene in design.scenes {
    mentions_overhangs(result, scene.picture.layers, seating.extent)
      and mentions_losses(result, scene.picture, seating)
  }

  // If fitting hides more of a letter than was hidden as written, they're told too.
  claim every scene in design.scenes { mentions_hidden(result, scene.picture, seating.extent) }

  var found = List<Warning>()
  for scene in design.scenes {
    found += overhangs(scene, seating.extent)
    found += spoiled_details(scene, seating)
    found += hidden_letters(scene, seating.extent)
  }

  found.sorted_by(warning => warning.line)
}

fn overhangs(scene: Scene, grid: Extent) -> List<Warning> {
  claim mentions_overhangs(result, scene.picture.layers, grid)

  var found = List<Warning>()
  for drawn in scene.picture.layers {
    if damage.runs_off(drawn.shape, grid) {
      found.push(
        warning_about(scene, drawn, name_of(drawn.shape), "runs off the edge of the stand")
      )
    }
  }

  found
}

fn spoiled_details(scene: Scene, seating: Stand) -> List<Warning> {
  claim mentions_losses(result, scene.picture, seating)

  var found = List<Warning>()
  details = gaps.survey(scene.picture, seating).entry_list()
  in_order = details.sorted_by(each => (each.key.layer, each.key.stripe))
  for at, entry in in_order {
    invariant every done in in_order[..at] {
      if scene.picture.layers.get(done.key.layer) is some(drawn)
          and drawn.shape is :stamp(_)
          and done.value.losses.size > 0 {
        mentions(found, drawn.line)
      }
    }

    layer = scene.picture.layers[entry.key.layer]
    if damage.is_spoiled(layer.shape, entry.value) {
      subject = name_of_detail(entry.key, layer.shape)
      found.push(warning_about(scene, layer, subject, describe_losses(entry.value, seating)))
    }
  }

  found
}

fn hidden_letters(scene: Scene, grid: Extent) -> List<Warning> {
  claim mentions_hidden(result, scene.picture, grid)

  var found = List<Warning>()
  for hidden in hiding.by_fitting(scene.picture.layers, grid) {
    (now, was) = (hidden.now.with_noun("spot", "spots"), hidden.was.with_commas())
    problem = "has {now} hidden after fitting (was {was})"
    drawn = scene.picture.layers[hidden.layer]
    found.push(warning_about(scene, drawn, name_of(drawn.shape), problem))
  }

  found
}

fn warning_about(scene: Scene, drawn: Layer, subject: Str, problem: Str) -> Warning {
  Warning { line: drawn.line, message: "in {scene.name}, {subject} {problem}" }
}

fn name_of(shape: Shape) -> Text {
  match shape {
    :fill(_) => "the fill"
    :stripes(_) => "the stripes"
    :figure(figure) => "the {figure.outline.name}"
    :stamp(stamp) => stamp.name
  }
}

fn name_of_detail(detail: Detail, shape: Shape) -> Text {
  if shape is :stripes(_) { "stripe {detail.stripe + 1}" } else { name_of(shape) }
}

table words_for(gap: Gap) -> Str {
  :aisle        => "in an aisle"
  :unusable     => "on an unusable seat"
  :past_row_end => "past the end of a row"
}

fn describe_losses(coverage: Coverage, seating: Stand) -> Text {
  var causes = List<Text>()
  for gap in Gap.all {
    count = coverage.losses.count(loss => loss.gap == gap)
    if count > 0 { causes.push("{count} {words_for(gap)}") }
  }

  first = coverage.losses[0].spot
  "loses {coverage.losses.size} of {coverage.spots.with_noun("spot", "spots")} ({causes.join(", ")}), "
    + "from row {seating.rows[first.y].name} column {first.x + 1}"
}
