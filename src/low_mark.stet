// The warning that the tank is down to the plant's `low_grams`.
import ./gas { Grams }
import ./skid { Outcome }

pub fn warning_at(level: Grams, low: Grams?) -> Text? {
  claim (result is not none) == (low is some(mark) and level <= mark)

  mark = try low
  if level <= mark { "warning: the tank is low, at {level} g" } else { none }
}

// Only the grant that makes the tank low has a warning.
pub fn warning_after(outcome: Outcome, low: Grams?) -> Text? {
  claim (result is not none)
    == (low is some(mark) and outcome is :granted(grams, level) and level <= mark < level + grams)

  mark = try low
  :granted(grams, level) = outcome else return none
  if grams > mark - level { warning_at(level, low) } else { none }
}
