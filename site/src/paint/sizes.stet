// Sizes that the painters share with signs.stet, which has to keep names clear of what they paint.
// A reach is from a thing's middle to its edge.

// The square that marks a site, in tiles.
pub const site_reach = 0.4

// Text is set this large and then scaled down, since tiny fonts are rounded.
pub const font_size = 20.0

// These are multiples of the text's height. A badge is the disc with a beach's number on it, and a
// name's plate has a margin at each end.
pub const badge_reach = 0.65
pub const plate_reach_down = 0.7
pub const plate_margin = 0.5
