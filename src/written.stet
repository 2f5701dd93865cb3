// A show as its file has it, line by line. `fitting.fit_show` turns it into the Show that's put on.
import ./pairing { Pairs }
import ./palette { Palette }
import ./picture { Shape }
import ./show { Cue }
import ./stamps { Letters }
import ./stand { Extent }
import ./timing { Interval }

pub type Drawing = shape(Shape) | letters(Letters)

// A line of the show file that draws something.
pub data WrittenLine { number: Int, drawing: Drawing }

pub data WrittenScene { name: Text, lines: List<WrittenLine> = [] }

// All but the scenes is as in a Show.
pub data WrittenShow {
  title: Text,
  limit: Interval,
  palette: Palette,
  pairs: Pairs,
  extent: Extent,
  scenes: List<WrittenScene>,
  cues: List<Cue>,
}
