// A page is laid out in units of its own, which are a little under a millimeter at full size. A
// `scale` says how large it's plotted, where 1 is full size.

// The page's height is what ties the two measures together.
pub const page_height = 454.0
pub const page_height_in_millimeters = 420

// At full size.
pub const millimeters_per_unit = F64(page_height_in_millimeters) / page_height

// The length on the page that comes out this long on paper.
pub fn from_millimeters(length: F64, scale: F64) -> F64 { length / (millimeters_per_unit * scale) }
