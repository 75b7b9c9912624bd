// Microns as people read them. Nothing is rounded, so printed figures add up as the real ones do.

type Millimeters = Decimal(3)
type SquareMillimeters = Decimal(6)

pub fn mm(microns: Int) -> Text { Millimeters.units(microns).text() }
pub fn square_mm(square_microns: Int) -> Text { SquareMillimeters.units(square_microns).text() }

expect mm(-1) == "-0.001" and mm(62_000) == "62.000"
expect square_mm(1) == "0.000001" and square_mm(100_000_000_000_000) == "100000000.000000"
