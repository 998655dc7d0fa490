// Biogas, and what propane does to its heating value. All of it is exact arithmetic, so rounding
// never decides whether a blend is inside its band.

import csv

pub type Grams = Int where it >= 0

// In MJ/m3. Heating values are gross, and volumes are of ideal gas at 15 °C and 101.325 kPa.
pub type HeatingValue = Decimal(3)

pub const methane_heating_value: HeatingValue = 37.704
pub const propane_heating_value: HeatingValue = 93.936
pub const propane_grams_per_m3 = 1865

// These bounds are far beyond any plant, and keep the arithmetic inside an i128.
pub type Flow = Decimal(3) where 0 <= it <= 1_000_000  // in m3/h
pub type Seconds = Int where 1 <= it <= 86_400

pub type Percent = Decimal(4) where 0 <= it <= 101  // by volume

// What a skid's meter and analyzer report. An analyzer's percentages rarely add up to exactly 100,
// so each counts as its share of their total. A total that's far off means a faulty reading.
pub data Reading {
  flow: Flow,
  methane: Percent,
  carbon_dioxide: Percent,
  nitrogen: Percent,
  oxygen: Percent,
}
  where 99 <= methane + carbon_dioxide + nitrogen + oxygen <= 101,
    "the percentages must add up to between 99 and 101"

pub Reading is csv.Csv

// The gas that passes through a skid in one period.
pub data Batch { reading: Reading, seconds: Seconds }

// An exact heating value, which is `energy / volume` thousandths of a MJ/m3.
pub data Blend { energy: i128, volume: i128 }

// Volumes are counted in a unit so small that a batch and a gram of propane are both whole numbers
// of it. A flow's unit is a liter an hour, so a m3 is 3,600,000 * propane_grams_per_m3 of them.
pub const gram_volume = 3_600_000

pub fn Batch.volume(self) -> i128 { i128(@reading.flow.units) * @seconds * propane_grams_per_m3 }

pub fn Reading.total(self) -> Int { (@methane + @carbon_dioxide + @nitrogen + @oxygen).units }

// The heating value of the batch once `grams` of propane are mixed in. With none, that's the gas's
// own, even if it isn't flowing.
pub fn Batch.blend(self, grams: Grams) -> Blend {
  gas_energy = i128(@reading.methane.units) * methane_heating_value.units
  total = i128(@reading.total())
  if grams == 0 { return Blend { energy: gas_energy, volume: total } }

  propane_volume = i128(grams) * gram_volume
  Blend {
    energy: @volume() * gas_energy + propane_volume * total * propane_heating_value.units,
    volume: (@volume() + propane_volume) * total,
  }
}

pub fn Blend.is_below(self, limit: HeatingValue) -> Bool { @energy < @volume * limit.units }

pub fn Blend.is_above(self, limit: HeatingValue) -> Bool { @energy > @volume * limit.units }

pub fn Blend.rounded(self, rounding: Round) -> HeatingValue {
  HeatingValue.units(Int(@energy.div_round(@volume, rounding) else panic("a blend has a volume")))
}
