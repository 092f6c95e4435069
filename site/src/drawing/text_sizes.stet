// How much room a shard's arithmetic takes. These are reckoned from Liberation Serif, at the font
// sizes in views/shard_views.css, so change the two together.

// A sum is written at 28px. The width is an average of its digits, signs and spaces.
pub const line_height = 32.0
const character_width = 12.5

// A total is bold, at 68px, and is underlined once it's on target.
pub const total_height = 66.0
const total_digit_width = 38.0
pub const underline_depth = 12.0

// A tag's text is bold, at 30px, which makes it this many times as wide as a sum.
const tag_widening = 1.15

// Each rounded end of a tag is this far beyond its text.
const tag_padding = 15.0
pub const tag_height = 48.0

pub fn sum_width(line: Str) -> F64 { F64(line.size) * character_width }

pub fn total_width(total: Int) -> F64 { F64("{total}".size) * total_digit_width }

pub fn tag_width(text: Str) -> F64 { sum_width(text) * tag_widening + 2.0 * tag_padding }
