// These tests run the real main on a simulated machine.
import server/scenarios { CommandResult, run_command, write_file }
import ./model { ModelPlant, ModelSkid, Sample, header }

const two_skids = """
  \{"reserve_grams": 500, "period_seconds": 60, "skids": [
    \{"name": "north", "band": \{"floor": 37.5, "ceiling": 39}, "max_draw_grams": 900},
    \{"name": "south", "band": \{"floor": 37, "ceiling": 37.6}, "max_draw_grams": 400}
  ]}
  """

// A minute of this gas needs 431 g in the north skid, and 264 g in the south one.
const lean = "600,96,2,1.5,0.5\n"
const north_mix = "CH4 93.83%, C3H8 2.26%, CO2 1.95%, N2 1.47%, O2 0.49%"

const feeds = "feeds/south.csv feeds/north.csv"

fn with_feeds(north: Str, south: Str, scene: fn()) {
  scenarios.run(
    main,
    autostart: false,
    files: [("plant.json", two_skids), ("feeds/north.csv", north), ("feeds/south.csv", south)],
    scene,
  )
}

fn entries(result: CommandResult) -> List<Text> { model.entries_in(result.stdout) }

// The plant of the ticket's cases, with any more settings.
fn north_plant(more: Str) -> Text {
  """
    \{"reserve_grams": 500, "period_seconds": 60, {more} "skids": [
      \{"name": "north", "band": \{"floor": 37.5, "ceiling": 39}, "max_draw_grams": 900}
    ]}
    """
}

const lean_grant = "granted 431 g: 36.195 to 37.500 MJ/m3 ({north_mix})"

fn with_north(settings: Str, readings: Str, scene: fn()) {
  scenarios.run(
    main,
    autostart: false,
    files: [("plant.json", north_plant(settings)), ("north.csv", header + readings)],
    scene,
  )
}

fn run_north(options: Str) -> CommandResult {
  run_command("plant.json north.csv --no-times {options}")
}

const capacity = `"capacity_grams": 10000,`

fn run_with_dockets(level: Int, dockets: Str) -> CommandResult {
  write_file("dockets.txt", dockets)
  run_north("--tank {level} --deliveries dockets.txt")
}

test "nothing is granted if a setting is wrong" with scenarios {
  with_feeds(header + lean, header, () => {
    expect run_command("other.json {feeds} --tank 1000")
      == CommandResult { exit_code: 2, stderr: "enrich: \"other.json\": no such file or folder\n" }
    for tank in ["", "--tank=-1", "--tank 1.5"] {
      result = run_command("plant.json {feeds} {tank}")
      expect result.exit_code == 2 and result.stdout == "" and result.stderr.contains("--tank")
    }

    write_file("plant.json", two_skids.replace("500", "-1"))
    expect run_command("plant.json {feeds} --tank 1000") == CommandResult {
      exit_code: 2,
      stderr: "enrich: plant.json: \"reserve_grams\": must be at least 0\n",
    }
  })
}

test "nothing runs if --tank or --deliveries is given twice" with scenarios {
  (options, name) = each(
    ("--tank 600 --tank 100000 --no-times", "--tank"),
    ("--tank=600 --no-times --tank 600", "--tank"),
    ("--tank 600 --deliveries a --deliveries b --no-times", "--deliveries"),
    ("--deliveries a --tank 600 --no-times --deliveries=a", "--deliveries"),
  )
  with_north(`"capacity_grams": 200000,`, lean, () => {
    write_file("a", "D-1,5000\n")
    write_file("b", "D-2,100\n")
    result = run_command("plant.json north.csv {options}")
    expect result.exit_code == 2 and result.stdout == ""
    expect result.stderr.contains("{name} was given twice")
  })
}

test "--no-times may be given twice" with scenarios {
  with_north(`"capacity_grams": 200000,`, lean, () => {
    write_file("a", "D-1,5000\n")
    result = run_north("--tank=600 --deliveries=a --no-times")
    expect result.exit_code == 0
    expect result.stdout.lines() == [
      "start: 600 g in the tank, with a reserve of 500 g",
      "deliveries line 1: accepted D-1: 5000 g, making 5600 g in the tank",
      "north line 2: {lean_grant}, leaving 5169 g in the tank",
      "north: stopped: its feed has ended",
      "total north: 431 g, grants 1, refusals 0",
      "total: 600 g at the start, 5000 g delivered, 431 g granted",
      "end: 5169 g in the tank",
    ]
  })
}

test "the tank may start full, but not over its capacity" with scenarios {
  with_north(capacity, lean, () => {
    expect run_north("--tank 10000").exit_code == 0
    expect run_north("--tank 10001") == CommandResult {
      exit_code: 2,
      stderr: "enrich: --tank 10001 is over the capacity of 10000 g\n",
    }
  })
}

test "each skid must have exactly one feed" with scenarios {
  (given, message) = each(
    ("feeds/north.csv", "no feed is called south.csv"),
    ("feeds/north.csv feeds/south.csv west.csv", "west.csv is no skid's feed"),
    ("feeds/north.csv feeds/south.csv north.csv", "two feeds are called north.csv"),
  )
  with_feeds(header + lean, header + lean, () => {
    expect run_command("plant.json {given} --tank 1000")
      == CommandResult { exit_code: 2, stderr: "enrich: {message}\n" }
  })
}

test "a spare feed is refused, even if it's there and sound" with scenarios {
  with_north("", lean, () => {
    write_file("west.csv", header + lean)
    expect run_command("plant.json north.csv west.csv --tank 1200 --no-times")
      == CommandResult { exit_code: 2, stderr: "enrich: west.csv is no skid's feed\n" }
  })
}

// Runs the plant, audits its log against the model, and returns that log.
fn run_audited(plant: ModelPlant) -> List<Text> {
  write_file("plant.json", model.settings_of(plant))
  for skid in plant.skids { write_file("{skid.name}.csv", model.feed_of(skid)) }

  // The feeds are named in the opposite order to the skids.
  names = plant.skids.reversed().map(skid => "{skid.name}.csv").join(" ")
  write_file("dockets.txt", model.dockets_of(plant))
  deliveries = if plant.capacity is none { "" } else { "--deliveries dockets.txt" }
  result = run_command("plant.json {names} --tank {plant.level} {deliveries}")
  expect result.exit_code == 0
  model.audit(entries(result), plant)
  entries(result)
}

type SmallFlow = Int where 0 <= it <= 500
type RichMethane = Int where 93 <= it <= 100
type Samples = List<(SmallFlow, RichMethane)> where it.size <= 5
type Level = Int where 0 <= it <= 2000

fn with_nitrogen(samples: [(SmallFlow, RichMethane)]) -> List<Sample> {
  samples.map(((flow, methane)) => Sample { flow, methane, nitrogen: 100 - methane })
}

// The plant of `two_skids`.
fn two_model_skids(north: Samples, south: Samples, level: Int) -> ModelPlant {
  ModelPlant {
    level,
    reserve: 500,
    period: 60,
    skids: [
      ModelSkid {
        name: "north",
        floor: 37_500,
        ceiling: 39_000,
        max_draw: 900,
        samples: with_nitrogen(north),
      },
      ModelSkid {
        name: "south",
        floor: 37_000,
        ceiling: 37_600,
        max_draw: 400,
        samples: with_nitrogen(south),
      },
    ],
  }
}

test "the log agrees with a simple model" (samples: [Samples; 2], start: Level) with scenarios {
  scenarios.run(main, autostart: false, () => {
    _ = run_audited(two_model_skids(samples[0], samples[1], start))
  })
}

test "the log agrees with the model in any order of the skids' tasks" with scenarios {
  samples: Samples = [(500, 96), (500, 99), (500, 93), (500, 100), (500, 98)]
  scenarios.run(main, autostart: false, () => simulate(only: [], () => {
    _ = run_audited(two_model_skids(samples, samples, 1400))
  }))
}

// Whichever skid asks last finds enough for its floor, but not for all that it wants.
test "margins are cut short by a ceiling, a maximum or the reserve, in any order" with scenarios {
  samples = with_nitrogen([(500, 96)])
  north = ModelSkid { name: "north", floor: 37_500, ceiling: 39_000, max_draw: 900, samples }
  skids = [
    ModelSkid { ..north, margin: 200 },
    ModelSkid { ..north, name: "south", margin: 200, ceiling: 37_650 },
    ModelSkid { ..north, name: "east", margin: 200, max_draw: 390 },
    ModelSkid { ..north, name: "west", margin: 100 },
  ]

  scenarios.run(main, autostart: false, () => simulate(only: [], () => {
    log = run_audited(ModelPlant { level: 2080, reserve: 500, period: 60, skids })
    expect log.count(entry => entry.contains(": granted")) == 4
    expect log.last() == "end: 500 g in the tank"
  }))
}

test "every kind of answer has the right figures, whatever the period" with scenarios {
  period = each(1, 7, 3600, 86_400)
  samples = with_nitrogen([(500, 96), (500, 99), (0, 96), (500, 100), (500, 93), (400, 95)])
  plant = ModelPlant {
    level: 19 * period,
    reserve: 3 * period,
    period,
    skids: [
      ModelSkid { name: "north", floor: 37_500, ceiling: 39_000, max_draw: 15 * period, samples },
      ModelSkid { name: "south", floor: 37_000, ceiling: 37_600, max_draw: 7 * period, samples },
      ModelSkid { name: "west", floor: 37_400, ceiling: 37_400, max_draw: 9 * period, samples },
    ],
  }

  scenarios.run(main, autostart: false, () => {
    log = run_audited(plant).join("\n")
    for kind in [
      "leaving", "already in band", "above its band", "no gas", "overshoots", "maximum draw",
      "above its reserve",
    ] {
      expect log.contains(kind)
    }
  })
}

// Amounts are drawn for each second of the period, so that they're near what the skids need.
type Rate = Int where 0 <= it <= 40
type Floor = Int where 35_000 <= it <= 38_000
type Width = Int where 0 <= it <= 2000
type Period = Int where 1 <= it <= 86_400
type Trace = Int where 0 <= it <= 3
type Total = Int where 99 <= it <= 101
data DrawnSample { flow: SmallFlow, inert: [Trace; 3], total: Total }
type DrawnSamples = List<DrawnSample> where it.size <= 5
type DrawnLoads = List<(Trace, Rate)> where it.size <= 5
data DrawnSkid { floor: Floor, width: Width, margin: Width?, max_rate: Rate, samples: DrawnSamples }

test "the log agrees with the model for any settings" (
  period: Period,
  level_rate: Rate,
  reserve_rate: Rate,
  low_rate: Rate?,
  room_rate: Rate?,
  loads: DrawnLoads,
  drawn: [DrawnSkid; 3],
) with scenarios {
  skids = [0, 1, 2].map(i => ModelSkid {
    name: ["west", "north", "south"][i],
    floor: drawn[i].floor,
    ceiling: drawn[i].floor + drawn[i].width,
    margin: drawn[i].margin,
    max_draw: drawn[i].max_rate * period,
    samples: drawn[i].samples.map(sample => Sample {
      flow: sample.flow,
      methane: sample.total - sample.inert.sum(),
      carbon_dioxide: sample.inert[0],
      nitrogen: sample.inert[1],
      oxygen: sample.inert[2],
    }),
  })

  deliveries =
    loads.map(((docket, rate)) => (Text(["d-1", "D-1", "D-2", "d1"][docket]), (rate + 1) * period))
  plant = ModelPlant {
    level: 2 * level_rate * period,
    reserve: reserve_rate * period,
    low: low_rate.map(rate => 2 * rate * period),
    capacity: room_rate.map(rate => 2 * (level_rate + rate) * period),
    deliveries: if room_rate is none { [] } else { deliveries },
    period,
    skids,
  }

  scenarios.run(main, autostart: false, () => { _ = run_audited(plant) })
}
