// What the operators set, as it's written in the plant's JSON file.
import json { Json }
import ./dosing { Band, Margin }
import ./gas { Grams, Seconds }

const name_characters = ascii_set_where(c => c is 'a'..='z' | '0'..='9' | '-' | '_')

// A name picks a skid's feed and is a word of the log, so it has only one spelling and no spaces.
pub type Name = Text
  where it.size > 0 and it.bytes.all(c => name_characters.has(c)),
    "must be made of lower-case letters, digits, - and _"

pub data Skid { name: Name, band: Band, margin: Margin = 0, max_draw_grams: Grams }

pub type Skids = List<Skid> where has_distinct_names(it), "two skids have the same name"

pub data Plant {
  reserve_grams: Grams,
  period_seconds: Seconds,
  capacity_grams: Grams? = none,
  low_grams: Grams? = none,
  skids: Skids,
}

Plant is Json

fn has_distinct_names(skids: [Skid]) -> Bool {
  Set.of(skids.map(skid => skid.name)).size == skids.size
}

// No unknown setting is skipped, so a misspelled one can't be lost.
pub fn parse(plant_json: [u8]) -> Plant {
  settings = json.decode_strict<Plant>(plant_json)
  for skid in json.parse(plant_json).at("skids").items() { refuse_quotes(skid.at("margin")) }
  settings
}

// A floor or a ceiling may be in quotes, as in "37.5", but a margin may not. Decoding takes any
// Decimal either way and doesn't say which it found, so this looks at the JSON itself.
fn refuse_quotes(number: json.Node) {
  if number.value() is :text(_) { fail number.error("must be a number") }
}
