// These tests run the real main on a simulated machine.
import server/scenarios { CommandResult, run_command, start_command, write_file }

const two_skids = """
  \{"reserve_grams": 500, "period_seconds": 60, "skids": [
    \{"name": "north", "band": \{"floor": 37.5, "ceiling": 39}, "max_draw_grams": 900},
    \{"name": "south", "band": \{"floor": 37, "ceiling": 37.6}, "max_draw_grams": 400}
  ]}
  """

const header = "flow,methane,carbon_dioxide,nitrogen,oxygen\n"

// A minute of this gas needs 431 g in the north skid, and 264 g in the south one.
const lean = "600,96,2,1.5,0.5\n"
const north_mix = "CH4 93.83%, C3H8 2.26%, CO2 1.95%, N2 1.47%, O2 0.49%"
const south_mix = "CH4 94.66%, C3H8 1.40%, CO2 1.97%, N2 1.48%, O2 0.49%"

const feeds = "feeds/south.csv feeds/north.csv"

fn with_feeds(north: Str, south: Str, scene: fn()) {
  scenarios.run(
    main,
    autostart: false,
    files: [("plant.json", two_skids), ("feeds/north.csv", north), ("feeds/south.csv", south)],
    scene,
  )
}

// The log's lines, without their times.
fn entries(result: CommandResult) -> List<Text> {
  result.stdout.lines().map(line => Text(line.cut(' ').1 else ""))
}

// The entries of one skid.
fn entries_of(name: Str, result: CommandResult) -> List<Text> {
  entries(result).filter(entry => entry.starts_with(name))
}

test "skids take turns at the tank until it's down to its reserve" with scenarios {
  with_feeds(header + lean + lean, header + lean + lean, () => {
    result = run_command("plant.json {feeds} --tank 1459")
    expect result.exit_code == 0 and result.stderr == ""
    expect entries(result) == [
      "start: 1459 g in the tank, with a reserve of 500 g",
      "north line 2: granted 431 g: 36.195 to 37.500 MJ/m3 ({north_mix}), leaving 1028 g in the tank",
      "south line 2: granted 264 g: 36.195 to 37.001 MJ/m3 ({south_mix}), leaving 764 g in the tank",
      "north line 3: refused: needs 431 g, but the tank has 264 g above its reserve",
      "south line 3: granted 264 g: 36.195 to 37.001 MJ/m3 ({south_mix}), leaving 500 g in the tank",
      "north: stopped: its feed has ended",
      "south: stopped: its feed has ended",
      "end: 500 g in the tank",
    ]
  })
}

test "a bad reading is refused, and its skid goes on" with scenarios {
  with_feeds(header + "\"600\n\r\n600,100,0,0,0", header, () => {
    result = run_command("plant.json {feeds} --tank 1000")
    expect result.exit_code == 1
    expect entries_of("north", result) == [
      "north line 2: refused: bad reading: a quote isn't closed",
      "north line 4: granted 0 g: the gas is already in band at 37.704 MJ/m3",
      "north: stopped: its feed has ended",
    ]
  })
}

test "a feed with no header stops only its own skid" with scenarios {
  with_feeds(lean + lean, header + lean, () => {
    result = run_command("plant.json {feeds} --tank 1000")
    expect result.exit_code == 1
    expect entries_of("north", result) == ["north: stopped: the first line must be {header.trim()}"]
    expect entries(result).last() == "end: 736 g in the tank"
  })
}

test "an empty feed is reported" with scenarios {
  with_feeds("", header + lean, () => {
    result = run_command("plant.json {feeds} --tank 1000")
    expect result.exit_code == 1
    expect entries_of("north", result) == ["north: stopped: its feed was empty"]
  })
}

test "a missing feed stops only its own skid" with scenarios {
  with_feeds(header + lean, header, () => {
    result = run_command("plant.json feeds/north.csv south.csv --tank 1000")
    expect result.exit_code == 1
    expect entries_of("south", result) == [`south: stopped: "south.csv": no such file or folder`]
    expect entries(result).last() == "end: 569 g in the tank"
  })
}

test "nothing is granted if a setting is wrong" with scenarios {
  with_feeds(header + lean, header, () => {
    expect run_command("other.json {feeds} --tank 1000")
      == CommandResult { exit_code: 2, stderr: "enrich: \"other.json\": no such file or folder\n" }
    for tank in ["", "--tank=-1", "--tank 1.5"] {
      result = run_command("plant.json {feeds} {tank}")
      expect result.exit_code == 2 and result.stdout == "" and result.stderr.contains("--tank")
    }

    write_file("plant.json", two_skids.replace("500", "-1"))
    expect run_command("plant.json {feeds} --tank 1000") == CommandResult {
      exit_code: 2,
      stderr: "enrich: plant.json: \"reserve_grams\": must be at least 0\n",
    }
  })
}

test "each skid must have exactly one feed" with scenarios {
  (given, message) = each(
    ("feeds/north.csv", "no feed is called south.csv"),
    ("feeds/north.csv feeds/south.csv west.csv", "west.csv is no skid's feed"),
    ("feeds/north.csv feeds/south.csv north.csv", "two feeds are called north.csv"),
  )
  with_feeds(header + lean, header + lean, () => {
    expect run_command("plant.json {given} --tank 1000")
      == CommandResult { exit_code: 2, stderr: "enrich: {message}\n" }
  })
}

test "the controller ends when the log's reader goes away" with scenarios {
  with_feeds(header + lean, header + lean, () => {
    process = start_command("plant.json {feeds} --tank 1000")
    process.close_output()
    expect process.wait_for_exit(1m) == 141
  })
}

// The model below is written from the spec, and calls none of the program's code.
type SmallFlow = Int where 0 <= it <= 500
type RichMethane = Int where 93 <= it <= 100
data Sample { flow: SmallFlow, methane: RichMethane }
type Samples = List<Sample> where it.size <= 5
type Level = Int where 0 <= it <= 2000

// The skids of `two_skids`, with their bands in kJ/m3.
table ModelSkid | floor: Int | ceiling: Int | max_draw: Int {
  north         | 37_500     | 39_000       | 900
  south         | 37_000     | 37_600       | 400
}

// Tries each amount that the skid may draw, and returns the first that lands in its band.
fn model_dose(skid: ModelSkid, sample: Sample) -> Int? {
  gas_value = F64(sample.methane) * 377.04
  gas_m3 = F64(sample.flow) / 60
  for grams in 0..=skid.max_draw {
    propane_m3 = F64(grams) / 1865
    value = if grams == 0 {
      gas_value
    } else {
      (gas_m3 * gas_value + propane_m3 * 93_936) / (gas_m3 + propane_m3)
    }

    if F64(skid.floor) <= value <= F64(skid.ceiling) { return grams }
  }

  none
}

fn feed_of(samples: [Sample]) -> Text {
  header
    + samples.map(sample => "{sample.flow},{sample.methane},0,{100 - sample.methane},0\n").join("")
}

// Replays a log against the model: each reading is answered once, in turn, as the tank then stood.
fn audit(log: [Text], samples: [Samples; 2], start: Int) {
  var level = start, answered = [0, 0]
  for entry in log.filter(entry => entry.contains(" line ")) {
    skid = ModelSkid.from_name(entry.cut(' ').0) else panic("an entry begins with its skid")
    position = answered[Int(skid)]
    answered[Int(skid)] += 1
    source = "{skid.name} line {position + 2}"
    if model_dose(skid, samples[Int(skid)][position]) is some(grams)
        and (grams == 0 or level - grams >= 500) {
      level -= grams
      expect entry.starts_with("{source}: granted {grams} g:")
      expect grams == 0 or entry.ends_with("leaving {level} g in the tank")
    } else {
      expect entry.starts_with("{source}: refused: ")
    }
  }

  expect answered == [samples[0].size, samples[1].size]
  expect log.last() == "end: {level} g in the tank"
}

test "the log agrees with a simple model" (samples: [Samples; 2], start: Level) with scenarios {
  with_feeds(feed_of(samples[0]), feed_of(samples[1]), () => {
    result = run_command("plant.json {feeds} --tank {start}")
    expect result.exit_code == 0
    audit(entries(result), samples, start)
  })
}

test "the log agrees with the model in any order of the skids' tasks" with scenarios {
  samples: Samples = [96, 99, 93, 100, 98].map(methane => Sample { flow: 500, methane })
  with_feeds(feed_of(samples), feed_of(samples), () => simulate(only: [], () => {
    result = run_command("plant.json {feeds} --tank 1400")
    expect result.exit_code == 0
    audit(entries(result), [samples, samples], 1400)
  }))
}
