// Which dialog is over the page, if any.

// Levels opens at the tile whose key is `just_saved`, if there's one.
pub type Overlay = levels(just_saved: Text?) | help

pub var shown: Overlay? = none

pub fn show(chosen: Overlay) { @shown = chosen }
pub fn close() { @shown = none }
