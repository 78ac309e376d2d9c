// Finds the true ink bounds of translated text, and chooses line spacing that keeps the marks above
// and below letters from being clipped.

pub module

import ./src/ink

pub type InkBox = ink.InkBox

// Returns the smallest box that holds all the glyphs, or none if they're all blank.
pub fn ink_bounds(glyphs: [InkBox]) -> InkBox? { ink.bounds(glyphs) }
