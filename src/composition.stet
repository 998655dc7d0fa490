// What a blend is made of, for the log. These are floats, so no decision rests on them.
import ./gas { Batch, Grams }

// Fractions by volume, which add up to 1.
pub data Composition {
  methane: F64 = 0,
  propane: F64 = 0,
  carbon_dioxide: F64 = 0,
  nitrogen: F64 = 0,
  oxygen: F64 = 0,
}

Composition is vector

const pure_propane = Composition { propane: 1 }

// The batch's gas once `grams` of propane are mixed in.
pub fn Composition.of_blend(batch: Batch, grams: Grams) -> Composition {
  require grams > 0

  reading = batch.reading
  biogas = Composition {
    methane: F64(reading.methane.units),
    carbon_dioxide: F64(reading.carbon_dioxide.units),
    nitrogen: F64(reading.nitrogen.units),
    oxygen: F64(reading.oxygen.units),
  } / F64(reading.total())

  gas_m3 = F64(reading.flow) * F64(batch.seconds) / 3600
  propane_m3 = F64(grams) / F64(gas.propane_grams_per_m3)
  (biogas * gas_m3 + pure_propane * propane_m3) / (gas_m3 + propane_m3)
}

pub fn Composition.describe(self) -> Text {
  percent = self * 100
  "CH4 {percent.methane.to_fixed(2)}%, C3H8 {percent.propane.to_fixed(2)}%, "
    + "CO2 {percent.carbon_dioxide.to_fixed(2)}%, N2 {percent.nitrogen.to_fixed(2)}%, "
    + "O2 {percent.oxygen.to_fixed(2)}%"
}
