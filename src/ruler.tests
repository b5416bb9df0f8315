// The tests' own measure of a page, which shares nothing with the code's.

// How many of the page's units make a millimeter on paper. At full size, 454 of them make 420.
pub fn millimeter(scale: F64) -> F64 { 454.0 / (420.0 * scale) }
