// Judges whether what a layer loses is worth a warning.
import ./gaps { Coverage }
import ./picture { Shape }
import ./stand { Extent }

// One lost pixel can turn a letter into another, but the eye carries a plain shape across an aisle.
pub fn is_spoiled(shape: Shape, coverage: Coverage) -> Bool {
  match shape {
    :fill(_) => false
    :stripes(_) | :figure(_) => 2 * coverage.losses.size >= coverage.spots
    :stamp(_) => not coverage.losses.is_empty()
  }
}

pub fn runs_off(shape: Shape, grid: Extent) -> Bool {
  match shape {
    :fill(_) | :stripes(_) => false
    :figure(figure) => not figure.area.fits(grid)
    :stamp(stamp) => not stamp.fits(grid)
  }
}
