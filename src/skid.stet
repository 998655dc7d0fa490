// What a skid does with each batch of its gas.
import ./composition { Composition }
import ./dosing { Obstacle, is_best_try, is_fewest, is_true_of, lands_in, wastes_none }
import ./gas { Batch, Grams }
import ./plant { Skid }
import ./tank { Tank }

pub type Outcome =
  | granted(grams: Grams, level: Grams)
  | unreachable(Obstacle)
  | tank_too_low(needed: Grams, spare: Grams)

// Works out what the batch needs, and asks the tank for that.
pub fn enrich(skid: Skid, batch: Batch) -> Outcome {
  claim before tank.request(_, asked) {
    lands_in(skid.band, batch, asked)
      and asked <= skid.max_draw_grams
      and (asked == 0 or not lands_in(skid.band, batch, 0))
  }

  // A grant is taken from the tank once and in full, and a refusal takes nothing.
  claim if result is :granted(grams, _) {
    lands_in(skid.band, batch, grams) and Tank.withdraw(grams) called
  }

  claim Tank.withdraw.calls.size == if result is :granted(_, _) { 1 } else { 0 }

  // A skid is refused only if no amount that it may draw would do, or the tank can't spare one.
  claim every grams: Grams {
    if grams <= skid.max_draw_grams and lands_in(skid.band, batch, grams) {
      result is :granted(_, _) or (last Tank.gauge returned gauge and gauge.spare < grams)
    }
  }

  // A grant keeps to the maximum, and gas that's in band gets none, whatever the margin.
  claim if result is :granted(grams, _) {
    grams <= skid.max_draw_grams and (grams == 0 or not lands_in(skid.band, batch, 0))
  }

  // A grant falls short of the margin only if no larger one could be made.
  claim if result is :granted(grams, _) {
    last Tank.gauge returned gauge
      and is_best_try(skid.band, skid.margin, batch, grams, min(skid.max_draw_grams, gauge.spare))
  }

  // No propane is wasted, and each reason and figure that the log is given is true.
  claim match result {
    :granted(grams, level) => wastes_none(skid.band, skid.margin, batch, grams)
      and (skid.margin > 0 or is_fewest(skid.band, batch, grams))
      and last Tank.gauge returned gauge
      and level == gauge.level - grams
    :unreachable(obstacle) => is_true_of(obstacle, skid.band, batch, skid.max_draw_grams)
    :tank_too_low(needed, spare) => is_fewest(skid.band, batch, needed)
      and spare < needed <= skid.max_draw_grams
      and last Tank.gauge returned gauge
      and spare == gauge.spare
  }

  match dosing.dose(batch, skid.band, skid.margin, skid.max_draw_grams) {
    :unreachable(obstacle) => :unreachable(obstacle)
    :ask(needed, wanted) => match tank.request(needed, wanted) {
      :granted(grams, level) => :granted(grams, level)
      :refused(spare) => :tank_too_low(needed, spare)
    }
  }
}

// The outcome as the log words it. A heating value is rounded so that it stays on the same side of
// the band's ends as the exact one.
pub fn describe(outcome: Outcome, batch: Batch) -> Text {
  match outcome {
    :granted(0, _) =>
      "granted 0 g: the gas is already in band at {batch.blend(0).rounded(:floor)} MJ/m3"
    :granted(grams, level) => {
      before = batch.blend(0).rounded(:floor)
      after = batch.blend(grams).rounded(:floor)
      mix = Composition.of_blend(batch, grams).describe()
      "granted {grams} g: {before} to {after} MJ/m3 ({mix}), leaving {level} g in the tank"
    }
    :tank_too_low(needed, spare) =>
      "refused: needs {needed} g, but the tank has {spare} g above its reserve"
    :unreachable(:over_maximum(needed)) =>
      "refused: needs {needed} g, which is over the skid's maximum draw"
    :unreachable(:too_rich) =>
      "refused: the gas is above its band at {batch.blend(0).rounded(:ceiling)} MJ/m3"
    :unreachable(:no_flow) => "refused: no gas is flowing"
    :unreachable(:overshoots(grams)) =>
      "refused: {grams - 1} g falls short of the band, and {grams} g overshoots it"
  }
}
