// Rectangles of spots, which figures are drawn in and stamps are made of.
import ./stand { Extent, Spot }

// A rectangle, by its top left corner. It may reach beyond the stand.
pub data Area { corner: Spot, extent: Extent }

pub fn Area.has(self, spot: Spot) -> Bool {
  0 <= spot.x - @corner.x < @extent.width and 0 <= spot.y - @corner.y < @extent.height
}

// A spot with no limit on how far off the stand it is.
pub spec data Point { x: Int, y: Int }

pub spec fn Area.covers(self, x: Int, y: Int) -> Bool {
  0 <= x - @corner.x < @extent.width and 0 <= y - @corner.y < @extent.height
}

pub fn Area.fits(self, grid: Extent) -> Bool {
  0 <= @corner.x <= grid.width - @extent.width and 0 <= @corner.y <= grid.height - @extent.height
}
