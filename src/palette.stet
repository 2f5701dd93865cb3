// A color is its position in the show's palette. Where a `Color?` says what a seat shows, none
// means that the fan's sheets are down.
pub type Color = Size
