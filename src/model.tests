// A model of the whole log. It's written from the spec and NOTES.md, and calls none of the
// program's code.

pub const header = "flow,methane,carbon_dioxide,nitrogen,oxygen\n"

// The flow is in m3/h, and the gases are in percent.
pub data Sample { flow: Int, methane: Int, carbon_dioxide: Int = 0, nitrogen: Int, oxygen: Int = 0 }

// The band and the margin are in kJ/m3.
pub data ModelSkid {
  name: Text,
  floor: Int,
  ceiling: Int,
  margin: Int? = none,
  max_draw: Int,
  samples: List<Sample>,
}

pub data ModelPlant {
  level: Int,
  reserve: Int,
  period: Int,
  low: Int? = none,
  capacity: Int? = none,
  deliveries: List<(Text, Int)> = [],  // each one's docket and grams
  skids: List<ModelSkid>,
}

fn in_megajoules(kilojoules: Int) -> Text {
  "{kilojoules / 1000}.{(kilojoules % 1000).zero_pad(3)}"
}

pub fn settings_of(plant: ModelPlant) -> Text {
  skids = plant.skids.map(skid => {
    band = "\{\"floor\": {in_megajoules(skid.floor)}, \"ceiling\": {in_megajoules(skid.ceiling)}}"
    margin = skid.margin.map(kilojoules => "\"margin\": {in_megajoules(kilojoules)}, ") else ""
    "\{\"name\": \"{skid.name}\", \"band\": {band}, {margin}\"max_draw_grams\": {skid.max_draw}}"
  })

  "\{\"reserve_grams\": {plant.reserve}, \"period_seconds\": {plant.period}, "
    + (plant.capacity.map(grams => "\"capacity_grams\": {grams}, ") else "")
    + (plant.low.map(grams => "\"low_grams\": {grams}, ") else "")
    + "\"skids\": [{skids.join(", ")}]}"
}

pub fn feed_of(skid: ModelSkid) -> Text {
  lines = skid.samples.map(sample => {
    "{sample.flow},{sample.methane},{sample.carbon_dioxide},{sample.nitrogen},{sample.oxygen}\n"
  })

  header + lines.join("")
}

pub fn dockets_of(plant: ModelPlant) -> Text {
  plant.deliveries.map(((docket, grams)) => "{docket},{grams}\n").join("")
}

// The log's lines, without their times.
pub fn entries_in(log: Str) -> List<Text> { log.lines().map(line => Text(line.cut(' ').1 else "")) }

// The volumes of CH4, C3H8, CO2, N2 and O2 in a blend, in a unit that makes them whole numbers.
fn volumes(sample: Sample, period: Int, grams: Int) -> List<Int> {
  total = sample.methane + sample.carbon_dioxide + sample.nitrogen + sample.oxygen
  biogas = if grams == 0 { 1 } else { sample.flow * period * 1865 }
  [
    biogas * sample.methane,
    grams * 3600 * total,
    biogas * sample.carbon_dioxide,
    biogas * sample.nitrogen,
    biogas * sample.oxygen,
  ]
}

// The blend's heating value in kJ/m3, rounded down and up.
fn heating_value(sample: Sample, period: Int, grams: Int) -> (Int, Int) {
  parts = volumes(sample, period, grams)
  energy = parts[0] * 37_704 + parts[1] * 93_936
  (energy / parts.sum(), energy.ceil_div(parts.sum()))
}

// Searches for the fewest grams that lift lean, flowing gas to the floor.
fn fewest_grams(sample: Sample, period: Int, floor: Int) -> Int {
  var too_few = 0, enough = 1 << 24
  expect heating_value(sample, period, enough).0 >= floor
  while enough - too_few > 1 {
    middle = (too_few + enough) / 2
    if heating_value(sample, period, middle).0 < floor { too_few = middle } else { enough = middle }
  }

  enough
}

// Searches for where a skid that's in its band with `needed` grams would stop, if it added a gram
// at a time while it was short of its margin, and that gram broke no rule.
fn grams_with_margin(
  plant: ModelPlant,
  skid: ModelSkid,
  sample: Sample,
  level: Int,
  needed: Int,
) -> Int {
  var allowed = needed, too_many = skid.max_draw + 1
  while too_many - allowed > 1 {
    grams = (allowed + too_many) / 2
    is_allowed = heating_value(sample, plant.period, grams - 1).0
        < skid.floor + (skid.margin else 0)
      and heating_value(sample, plant.period, grams).1 <= skid.ceiling
      and level - grams >= plant.reserve
    if is_allowed { allowed = grams } else { too_many = grams }
  }

  allowed
}

// What the log should say of a reading, with no composition, and the grams that it should take.
fn model_answer(plant: ModelPlant, skid: ModelSkid, sample: Sample, level: Int) -> (Text, Int) {
  (lean, rounded_up) = heating_value(sample, plant.period, 0)
  if rounded_up > skid.ceiling {
    return ("refused: the gas is above its band at {in_megajoules(rounded_up)} MJ/m3", 0)
  }

  if lean >= skid.floor {
    return ("granted 0 g: the gas is already in band at {in_megajoules(lean)} MJ/m3", 0)
  }

  if sample.flow == 0 { return ("refused: no gas is flowing", 0) }

  grams = fewest_grams(sample, plant.period, skid.floor)
  if heating_value(sample, plant.period, grams).1 > skid.ceiling {
    return ("refused: {grams - 1} g falls short of the band, and {grams} g overshoots it", 0)
  }

  if grams > skid.max_draw {
    return ("refused: needs {grams} g, which is over the skid's maximum draw", 0)
  }

  if level - grams < plant.reserve {
    spare = max(level - plant.reserve, 0)
    return ("refused: needs {grams} g, but the tank has {spare} g above its reserve", 0)
  }

  granted = grams_with_margin(plant, skid, sample, level, grams)
  enriched = heating_value(sample, plant.period, granted).0
  values = "{in_megajoules(lean)} to {in_megajoules(enriched)} MJ/m3"
  ("granted {granted} g: {values} (), leaving {level - granted} g in the tank", granted)
}

// What the log should say of the next delivery, and the grams that it should add. `taken` has the
// grams that each earlier one added.
fn model_receipt(plant: ModelPlant, taken: [Int], level: Int) -> (Text, Int) {
  (docket, grams) = plant.deliveries[taken.size]
  for i, added in taken {
    if added > 0 and plant.deliveries[i].0.upper_ascii() == docket.upper_ascii() {
      return ("refused: {docket} was accepted at line {i + 1}", 0)
    }
  }

  capacity = plant.capacity else panic("deliveries need a capacity")
  if level + grams > capacity {
    return ("refused: {docket} brings {grams} g, but the tank has room for {capacity - level} g", 0)
  }

  ("accepted {docket}: {grams} g, making {level + grams} g in the tank", grams)
}

// The log rounds each percentage to 2 places, and a tie may go either way.
fn check_composition(logged: Str, parts: [Int]) {
  shares = logged.split_text(", ").list()
  expect shares.map(share => share.cut(' ').0) == ["CH4", "C3H8", "CO2", "N2", "O2"]
  for i, share in shares {
    percent = share.cut(' ').1?.strip_suffix("%")?.to_float() else panic("not a percentage")
    expect (percent - 100 * F64(parts[i]) / F64(parts.sum())).abs() < 0.005 + 1e-9
  }
}

fn number_after(words: Str, entry: Str) -> Int? { entry.cut_text(words).1?.cut(' ').0.to_int() }

fn is_low(level: Int, plant: ModelPlant) -> Bool { plant.low is some(low) and level <= low }

// Checks that the log's warnings are exactly those that its start and its grants call for.
fn audit_warnings(log: [Text], plant: ModelPlant) {
  var expected = List<Text>()
  for entry in log.filter(entry => not entry.starts_with("warning")) {
    expected.push(entry)
    if entry.starts_with("start") and is_low(plant.level, plant) {
      expected.push("warning: the tank is low, at {plant.level} g")
    }

    level = number_after("leaving ", entry) else continue
    grams = number_after("granted ", entry) else panic("only a grant leaves a level")
    if is_low(level, plant) and not is_low(level + grams, plant) {
      expected.push("warning: the tank is low, at {level} g")
    }
  }

  expect log == expected
}

// Replays the entries that answer lines. Each has to answer the next line of its feed or of the
// deliveries, word for word, as the tank then stood. Returns the level that they leave.
pub fn audit_answers(log: [Text], plant: ModelPlant) -> Int {
  var level = plant.level, answered = plant.skids.map(_ => 0), taken = List<Int>()
  for entry in log.filter(entry => entry.contains(" line ")) {
    if entry.starts_with("deliveries ") {
      (receipt, added) = model_receipt(plant, taken, level)
      taken.push(added)
      level += added
      expect entry == "deliveries line {taken.size}: {receipt}"
      continue
    }

    index = plant.skids.find_where(skid => skid.name == entry.cut(' ').0)
      else panic("an entry begins with its skid")
    skid = plant.skids[index]
    sample = skid.samples[answered[index]]
    answered[index] += 1
    (answer, grams) = model_answer(plant, skid, sample, level)
    level -= grams

    composition = entry.cut('(').1?.cut(')').0 else ""
    expect entry
      == "{skid.name} line {answered[index] + 1}: {answer.replace("()", "({composition})")}"
    if grams > 0 {
      check_composition(composition, volumes(sample, plant.period, grams))
    }
  }

  level
}

// The grams of each grant among these entries.
fn grants_in(log: [Text]) -> List<Int> {
  log.filter_map(entry => number_after(": granted ", entry))
}

// The entries that have to close a log, added up from those above them.
fn closing_entries(log: [Text], plant: ModelPlant) -> List<Text> {
  totals = plant.skids.map(skid => {
    answers = log.filter(entry => entry.starts_with("{skid.name} line "))
    grants = grants_in(answers)
    refusals = answers.size - grants.size
    "total {skid.name}: {grants.sum()} g, grants {grants.size}, refusals {refusals}"
  })

  delivered = log.filter_map(entry => number_after(": ", try entry.cut_text(": accepted").1)).sum()
  granted = grants_in(log).sum()
  totals + [
    "total: {plant.level} g at the start, {delivered} g delivered, {granted} g granted",
    "end: {audit_answers(log, plant)} g in the tank",
  ]
}

// Checks the log of a run that went to its end. It has to hold every entry, and no other.
pub fn audit(log: [Text], plant: ModelPlant) {
  expect log.first() == "start: {plant.level} g in the tank, with a reserve of {plant.reserve} g"
  closing = closing_entries(log, plant)
  expect log.last_items(closing.size) == closing
  for skid in plant.skids {
    expect log.count(entry => entry.starts_with("{skid.name} line ")) == skid.samples.size
    expect log.last_where(entry => entry.starts_with(skid.name))
      == "{skid.name}: stopped: its feed has ended"
  }

  expect log.count(entry => entry.starts_with("deliveries line ")) == plant.deliveries.size
  audit_warnings(log, plant)
  expect log.count(entry => not entry.starts_with("warning"))
    == 1 + closing.size + plant.deliveries.size + plant.skids.sum(skid => skid.samples.size + 1)
}

// Checks the log of a run that a signal stopped before it came to its totals.
pub fn audit_stopped(log: [Text], plant: ModelPlant) {
  expect log.first() == "start: {plant.level} g in the tank, with a reserve of {plant.reserve} g"
  closing = ["stopping: on a signal"] + closing_entries(log, plant)
  expect log.last_items(closing.size) == closing
  audit_warnings(log, plant)

  // Only a skid that had answered all of its feed says that it has stopped.
  for entry in log[1..log.size - closing.size] {
    expect entry.contains(" line ") or entry.starts_with("warning") or plant.skids.any(skid => {
      entry == "{skid.name}: stopped: its feed has ended"
        and log.count(other => other.starts_with("{skid.name} line ")) == skid.samples.size
    })
  }
}
