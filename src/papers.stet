// The size of a page, and the room that it leaves for a line.

// A page's width or height.
pub type Pixels = Int where 300 <= it <= 10_000

// With no height, there's one page, which is as tall as it has to be.
pub data Paper { width: Pixels, height: Pixels? }

pub const margin = 40
pub const gutter = 32  // Sentence numbers hang here, to the left of the rows.

pub fn line_width(page_width: Pixels) -> Size { page_width - 2 * margin - gutter }
