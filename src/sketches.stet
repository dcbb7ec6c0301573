// What a designer submits. Each field is in range, but the shapes may not make a bottle.
import json { Json }
import ./stacks { Length, Mm, Stack }

pub type Ml = Decimal(3)
pub type Grams = Decimal(2)
pub type Percent = Decimal(3)

pub type Name = Text where 1 <= it.size <= 200
pub type Label = Ml where 0.001 <= it <= 125_000
pub type Quantity = Int where 1 <= it <= 1_000_000_000

pub data Sketch {
  name: Name,
  label_ml: Label,
  quantity: Quantity,  // how many to quote for
  outer: Stack,        // stands on the table
  base_mm: Length,     // the glass under the inner shape
  inner: Stack,
  pump: Pump,
  perfume: Perfume = Perfume {},
}

pub Sketch is Json

pub type PumpWeight = Grams where 0 <= it <= 10_000
pub type PumpHeight = Mm where 0 <= it <= 500

// A round body that hangs from the rim, and a dip tube that hangs from the body. The weight and its
// center include the cap.
pub data Pump {
  body_diameter_mm: Length,
  body_length_mm: Length,
  tube_diameter_mm: Length,
  tube_length_mm: Length,
  weight_g: PumpWeight,
  center_above_rim_mm: PumpHeight = 0,
} where tube_diameter_mm <= body_diameter_mm, "the tube can't be wider than the body"

pub const filling_celsius = 20

pub type Celsius = Int where filling_celsius <= it <= 100
pub type Expansion = Percent where 0 <= it <= 1
pub type Cushion = Percent where 0 <= it <= 100
pub type Density = Decimal(3)
pub type PerfumeDensity = Density where 0.1 <= it <= 3

// The defaults suit a perfume that's mostly alcohol.
pub data Perfume {
  warmest_celsius: Celsius = 50,
  expansion_percent_per_degree: Expansion = 0.11,
  air_cushion_percent: Cushion = 3,
  grams_per_ml: PerfumeDensity = 0.85,
}
