// A seat's track without its repeats. A show may have thousands of cues, and as many different
// tracks as seats, so they're kept in this form.
import ./palette { Color }

// The seat shows the same thing for so many cues in a row.
pub data Run { shown: Color?, cues: Size }

// The track that the runs stand for.
pub spec fn in_full(runs: [Run]) -> List<Color?> {
  last = runs.last() else return []
  in_full(runs[..runs.size - 1]) + range_list(0, last.cues).map(_ => last.shown)
}

pub fn shorten(track: [Color?]) -> List<Run> {
  claim never panics
  claim in_full(result) == track

  var runs = List<Run>(), start = 0
  for cue, shown in track {
    invariant 0 <= start <= cue and in_full(runs) == track[..start]
    invariant every past in start..cue { cue < track.size and track[past] == track[cue] }

    if cue + 1 < track.size and track[cue + 1] == shown { continue }
    runs.push(Run { shown, cues: cue + 1 - start })
    start = cue + 1
  }

  runs
}

pub fn expand(runs: [Run]) -> List<Color?> {
  claim result == in_full(runs)

  var track = List<Color?>()
  for run in runs { track.grow_by(run.cues, run.shown) }

  track
}

expect shorten([none, 4, 4, 4, none])
  == [Run { shown: none, cues: 1 }, Run { shown: 4, cues: 3 }, Run { shown: none, cues: 1 }]
