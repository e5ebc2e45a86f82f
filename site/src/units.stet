// How areas and amounts of syrup are written, on the page and in the picture.

pub fn area(square_mm: Int) -> Text { "{(F64(square_mm) / 100.0).to_fixed(1)} cm²" }

pub fn exact_area(square_mm: Int) -> Text { "{(F64(square_mm) / 100.0).to_fixed(2)} cm²" }

// This rounds down, so that a figure never shows a goal as met when it isn't.
pub fn milliliters(cubic_mm: Int) -> Text { "{cubic_mm / 1000}.{cubic_mm % 1000 / 100} ml" }

expect milliliters(12_999) == "12.9 ml" and milliliters(0) == "0.0 ml"
