// The quantities that the program works with. They're exact decimals, and their ranges are wide
// enough for any glacier but catch a value in the wrong unit, such as a density in g/cm³.

pub type Metres = Decimal(3)

// It's negative when the stake's top is buried.
pub type Exposed = Metres where -100 <= it <= 100

pub type Depth = Metres where 0 <= it <= 100

pub type Elevation = Metres where -1000 <= it <= 10_000

// In kg/m³. Nothing frozen is denser than water.
pub type Density = Int where 10 <= it <= 1000

// Metres of water equivalent. A gain is positive.
pub type Water = Decimal(6)

// A unit is a square metre.
pub type SquareKilometres = Decimal(6)

// All the ice on Earth fits.
pub type Area = SquareKilometres where 0 <= it <= 20_000_000

pub type Percent = Decimal(1)

pub fn elevation_text(elevation: Elevation) -> Text { elevation.text().without_trailing_zeros() }

// The depth of water that a layer would make if it melted. Water weighs 1000 kg/m³, so a millimetre
// at 1 kg/m³ is exactly one unit of Water.
pub fn water_equivalent(thickness: Metres, density: Density) -> Water {
  Water.units(thickness.units * density)
}

expect water_equivalent(1, 1000) == 1
expect water_equivalent(-2.5, 900) == -2.25
expect elevation_text(2500) == "2500"
