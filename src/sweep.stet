// The moving edge of a wipe or a wave.
import ./stand { Extent, Spot }

// As seen from the pitch. `outward` goes from the middle to both ends.
pub type Direction = right | left | down | up | outward

// How many seats or rows an edge has to travel to pass the whole stand.
pub fn Direction.span(self, extent: Extent) -> Int {
  match self {
    :right | :left => extent.width
    :down | :up => extent.height
    :outward => (extent.width + 1) / 2
  }
}

// How far a spot is from where the edge starts.
pub fn Direction.distance_to(self, spot: Spot, extent: Extent) -> Int {
  // So a finished wipe or wave has left no seat out.
  claim if 0 <= spot.x < extent.width and 0 <= spot.y < extent.height {
    0 <= result < @span(extent)
  }

  match self {
    :right => spot.x
    :left => extent.width - 1 - spot.x
    :down => spot.y
    :up => extent.height - 1 - spot.y
    :outward => (2 * spot.x - (extent.width - 1)).abs() / 2
  }
}

pub data Edge { direction: Direction, traveled: Int }

// How far the edge is beyond a spot: 1 for the spot that it has just reached, and less for those
// ahead of it.
pub fn Edge.lead_over(self, spot: Spot, extent: Extent) -> Int {
  @traveled - @direction.distance_to(spot, extent)
}
