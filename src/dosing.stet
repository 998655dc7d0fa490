// Decides how much propane a batch of gas needs.
import ./gas { Batch, Grams, HeatingValue }

// No blend is as rich as propane itself.
pub type Limit = HeatingValue where 0 <= it < gas.propane_heating_value

// Both ends are inside the band.
pub data Band { floor: Limit, ceiling: Limit }
  where floor <= ceiling, "the floor is above the ceiling"

// How far above its floor a skid aims when it blends in propane.
pub type Margin = HeatingValue where it >= 0

// The needed grams reach the band, and the wanted ones come as near to the margin as the skid can.
pub type Dose = ask(needed: Grams, wanted: Grams) | unreachable(Obstacle)

pub type Obstacle =
  | too_rich           // The gas is above the ceiling, and propane only raises it.
  | no_flow            // There's no gas to blend with.
  | overshoots(Grams)  // The fewest whole grams that reach the floor also pass the ceiling.
  // Reaching the floor takes this much, which is more than the skid may draw.
  | over_maximum(Grams)

pub fn dose(batch: Batch, band: Band, margin: Margin, max_draw: Grams) -> Dose {
  claim never panics
  claim if result is :ask(needed, wanted) {
    needed <= wanted <= max_draw and every grams: Grams {
      if needed <= grams <= wanted { lands_in(band, batch, grams) }
    }
  }

  claim if lands_in(band, batch, 0) { result is :ask(0, 0) }

  // No skid is turned away if some amount would do.
  claim every other: Grams {
    if other <= max_draw and lands_in(band, batch, other) {
      result is :ask(needed, _) and needed <= other
    }
  }

  claim if result is :ask(needed, _) { is_fewest(band, batch, needed) }
  claim if result is :unreachable(obstacle) { is_true_of(obstacle, band, batch, max_draw) }

  // A skid wants no more than its margin takes, and less only if it may have no more.
  claim if result is :ask(needed, wanted) {
    wastes_none(band, margin, batch, wanted)
      and is_best_try(band, margin, batch, wanted, max_draw)
      and (margin > 0 or wanted == needed)
  }

  unblended = batch.blend(0)
  if unblended.is_above(band.ceiling) { return :unreachable(:too_rich) }
  if not unblended.is_below(band.floor) { return :ask(0, 0) }
  if batch.reading.flow == 0 { return :unreachable(:no_flow) }

  grams = grams_to_reach(batch, band.floor)

  // Fewer grams fall short of the floor, and more can't come back under the ceiling.
  prove every other: Grams {
    if lands_in(band, batch, other) {
      other >= grams and excess_over(band.ceiling.units, batch, grams) <= 0
    }
  } by {
    propane_only_raises(band.floor, batch, other, grams - 1)
    propane_only_raises(band.ceiling, batch, grams, other)
  }

  if batch.blend(grams).is_above(band.ceiling) { return :unreachable(:overshoots(grams)) }
  if grams > max_draw { return :unreachable(:over_maximum(grams)) }

  for_margin = grams_for_margin(batch, band, margin)
  wanted = min(for_margin, max_draw)
  prove grams <= for_margin by {
    propane_only_raises(band.floor, batch, for_margin, grams - 1)
  }

  prove every other: Grams {
    if grams <= other <= wanted { lands_in(band, batch, other) }
  } by {
    propane_only_raises(band.floor, batch, grams, other)
    propane_only_raises(band.ceiling, batch, other, for_margin)
  }

  :ask(grams, wanted)
}

// The fewest grams that reach the floor plus the margin, or else the most that stay under the
// ceiling.
fn grams_for_margin(batch: Batch, band: Band, margin: Margin) -> Grams {
  require batch.reading.flow > 0, batch.blend(0).is_below(band.floor)
  claim never panics
  claim wastes_none(band, margin, batch, result)
  claim excess_over(band.ceiling.units, batch, result) <= 0
  claim reaches_aim(band, margin, batch, result) or every more: Grams {
    if more > result { excess_over(band.ceiling.units, batch, more) > 0 }
  }

  aim = if margin < band.ceiling - band.floor { band.floor + margin } else { band.ceiling }
  grams = grams_to_reach(batch, aim)

  // Fewer grams fall short of the aim, and so of the ceiling.
  proof higher_is_harder(aim.units, band.ceiling.units, batch, grams - 1)
  prove every other: Grams {
    if reaches_aim(band, margin, batch, other) { grams <= other }
  } by {
    // Whatever reaches the whole margin also reaches an aim that the ceiling has lowered.
    higher_is_harder(aim.units, band.floor.units + margin.units, batch, other)
    propane_only_raises(aim, batch, other, grams - 1)
  }

  // Once the blend is at the ceiling or over it, any more propane leaves it over.
  prove every more: Grams {
    if more >= grams and excess_over(band.ceiling.units, batch, grams) > 0 {
      excess_over(band.ceiling.units, batch, more) > 0
    }
  } by {
    propane_only_raises(band.ceiling, batch, grams, more)
  }

  if batch.blend(grams).is_above(band.ceiling) { grams - 1 } else { grams }
}

// The energy that the gas lacks has to come from what each gram has above the limit.
fn grams_to_reach(batch: Batch, limit: Limit) -> Grams {
  require batch.reading.flow > 0, batch.blend(0).is_below(limit)
  claim never panics
  claim excess_over(limit.units, batch, result) >= 0
  claim result >= 1 and excess_over(limit.units, batch, result - 1) < 0

  unblended = batch.blend(0)
  shortfall = batch.volume() * (unblended.volume * limit.units - unblended.energy)
  surplus_per_gram = unblended.volume * gas.gram_volume * (gas.propane_heating_value - limit).units
  prove surplus_per_gram >= 990_000 * gas.gram_volume
  grams = shortfall.div_round(surplus_per_gram, :ceiling) else panic("propane is above any limit")
  prove grams >= 1

  // The blend's excess is a straight line in the grams, so rounding up finds where it reaches 0.
  prove excess_over(limit.units, batch, grams) == grams * surplus_per_gram - shortfall

  Int(grams)
}

// Whether the batch is inside the band once `grams` are mixed in. This is what the claims mean by
// it, so it shares no code or constants with what they check.
pub spec fn lands_in(band: Band, batch: Batch, grams: Int) -> Bool {
  excess_over(band.floor.units, batch, grams) >= 0
    and excess_over(band.ceiling.units, batch, grams) <= 0
}

// Whether `grams` land in the band, and no fewer do.
pub spec fn is_fewest(band: Band, batch: Batch, grams: Int) -> Bool {
  lands_in(band, batch, grams) and every other: Grams {
    if lands_in(band, batch, other) { grams <= other }
  }
}

// Whether `grams` take the batch to the floor plus the margin.
spec fn reaches_aim(band: Band, margin: Margin, batch: Batch, grams: Int) -> Bool {
  excess_over(band.floor.units + margin.units, batch, grams) >= 0
}

// Whether no fewer than `grams` reach the floor plus the margin.
pub spec fn wastes_none(band: Band, margin: Margin, batch: Batch, grams: Int) -> Bool {
  every other: Grams {
    if reaches_aim(band, margin, batch, other) { grams <= other }
  }
}

// Whether lean gas reaches the floor plus the margin with `grams`, or else no larger amount up to
// `most` lands in the band.
pub spec fn is_best_try(band: Band, margin: Margin, batch: Batch, grams: Int, most: Int) -> Bool {
  lands_in(band, batch, 0) or reaches_aim(band, margin, batch, grams) or every more: Grams {
    if grams < more <= most { not lands_in(band, batch, more) }
  }
}

// Whether a refusal's reason and its figure are true.
pub spec fn is_true_of(obstacle: Obstacle, band: Band, batch: Batch, max_draw: Int) -> Bool {
  match obstacle {
    :too_rich => excess_over(band.ceiling.units, batch, 0) > 0
    :no_flow => batch.reading.flow == 0 and excess_over(band.floor.units, batch, 0) < 0
    :overshoots(grams) => batch.reading.flow > 0
      and grams >= 1
      and excess_over(band.floor.units, batch, grams - 1) < 0
      and excess_over(band.ceiling.units, batch, grams) > 0
    :over_maximum(grams) => is_fewest(band, batch, grams) and grams > max_draw
  }
}

// A positive multiple of how far the blend is above `limit`, which is in kJ/m3.
spec fn excess_over(limit: Int, batch: Batch, grams: Int) -> Int {
  reading = batch.reading
  total = reading.methane.units
    + reading.carbon_dioxide.units
    + reading.nitrogen.units
    + reading.oxygen.units
  gas_excess = reading.methane.units * 37_704 - total * limit
  propane_excess = total * (93_936 - limit)
  if grams == 0 { return gas_excess }

  // There are flow * seconds / 3,600,000 m3 of gas, and grams / 1,865 m3 of propane.
  reading.flow.units * batch.seconds * 1865 * gas_excess + grams * 3_600_000 * propane_excess
}

// A blend that has reached or passed a limit doesn't fall back with more propane.
proof fn propane_only_raises(limit: Limit, batch: Batch, less: Grams, more: Grams) {
  spec before = excess_over(limit.units, batch, less)
  spec after = excess_over(limit.units, batch, more)
  claim if less <= more and before >= 0 { after >= 0 }
  claim if less <= more and before > 0 { after > 0 }
  claim if less < more and before >= 0 { after > 0 }

  spec per_gram = 3_600_000 * batch.reading.total() * (93_936 - limit.units)
  if less == 0 and more > 0 {
    prove after == batch.volume() * before + more * per_gram
  } else if 0 < less < more {
    prove after == before + (more - less) * per_gram
  }
}

// A blend is no further above a higher limit than above a lower one.
proof fn higher_is_harder(lower: Int, higher: Int, batch: Batch, grams: Grams) {
  require lower <= higher
  claim excess_over(higher, batch, grams) <= excess_over(lower, batch, grams)
}
