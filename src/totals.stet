// What each skid has been granted and refused in this run.
import ./gas { Grams }

// The grams can add up to more than an Int holds, once the tank has been refilled.
pub data Tally { grams: i128 = 0, grants: Int = 0, refusals: Int = 0 }

pub type Tallies { by_skid: Map<Text, Tally> }

pub fn Tallies.new() -> Tallies {
  claim every name: Text { result.of(name) == Tally {} }

  Tallies { by_skid: Map() }
}

fn Tallies.of(self, name: Str) -> Tally { @by_skid.get(name) else Tally {} }

fn Tallies.count_grant(edit self, name: Str, grams: Grams) {
  spec before = (old self).of(name)
  claim @of(name).grams == before.grams + grams
  claim @of(name).grants == before.grants + 1 and @of(name).refusals == before.refusals
  claim every other: Text { other == name or @of(other) == (old self).of(other) }

  edit tally = @by_skid.get_or_insert(name, Tally {})
  tally.grams += grams
  tally.grants += 1
}

fn Tallies.count_refusal(edit self, name: Str) {
  spec before = (old self).of(name)
  claim @of(name).grams == before.grams
  claim @of(name).grants == before.grants and @of(name).refusals == before.refusals + 1
  claim every other: Text { other == name or @of(other) == (old self).of(other) }

  @by_skid.get_or_insert(name, Tally {}).refusals += 1
}

pub shared port Totals = Tallies { of, count_grant, count_refusal }
