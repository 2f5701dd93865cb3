// A show is a series of numbered cues, each of which says what the whole stand looks like until
// the next. `Show.track` is the definition of the design that the cards have to reproduce.
import ./pairing { Pairs }
import ./palette { Color, Palette }
import ./picture { Picture }
import ./stand { Extent, Spot }
import ./sweep { Edge }
import ./timing { Interval, Seconds }

pub data Scene { name: Text, picture: Picture }

pub data Wave { edge: Edge, width: Int, paint: Color? }

pub type Effect =
  | still       // The scene's picture.
  | wipe(Edge)  // The scene behind the edge, and the scene before it ahead.
  | wave(Wave)  // A band that trails the edge, over the scene.
  | end         // Every sheet is down.

// `scene` is a position in the show's scenes, and `line` is where the show file calls for the cue.
pub data Cue { time: Seconds, scene: Size, effect: Effect, line: Int }

pub data Show {
  title: Text,
  limit: Interval,  // The least time between one fan's changes.
  palette: Palette,
  pairs: Pairs,
  extent: Extent,
  scenes: List<Scene>,
  cues: List<Cue>,
}

// What the design shows at a spot, at each cue.
pub fn Show.track(self, spot: Spot) -> List<Color?> {
  claim result.size == @cues.size

  by_scene = @scenes.map(scene => scene.picture.color_at(spot))
  @cues.map(cue => cue.color_at(spot, @extent, by_scene))
}

// `by_scene` has the spot's color in each scene's picture.
fn Cue.color_at(self, spot: Spot, extent: Extent, by_scene: [Color?]) -> Color? {
  match @effect {
    :still => by_scene[@scene]
    :wipe(edge) if edge.lead_over(spot, extent) >= 1 => by_scene[@scene]
    :wipe(_) => if @scene == 0 { none } else { by_scene[@scene - 1] }
    :wave(wave) if 1 <= wave.edge.lead_over(spot, extent) <= wave.width => wave.paint
    :wave(_) => by_scene[@scene]
    :end => none
  }
}

pub fn Show.times(self) -> List<Seconds> {
  // The pace is judged by these, so they have to be the times that the cards print.
  claim result.size == @cues.size and every i, cue in @cues { result[i] == cue.time }

  @cues.map(cue => cue.time)
}

pub fn Show.describe(self, cue: Cue) -> Text {
  scene = @scenes[cue.scene].name
  match cue.effect {
    :still => scene
    :wipe(_) => "wipe to {scene}"
    :wave(_) => "wave over {scene}"
    :end => "sheets down"
  }
}
