// The numbers in a farm's records. Their ranges are far beyond any farm's, and are only there to
// catch slips and to keep the arithmetic exact.

pub type Year = Int where 1000 <= it <= 9999, "must be a year of four digits"
pub type Count = Int where 0 <= it <= 1_000_000_000

// In whichever unit the farm measures in.
pub type Length = Decimal(2)
pub type Height = Length where 0 <= it <= 100_000
