// Whole logs are compared with the model, under generated plants and orders of the tasks.
import server/scenarios { run_command, write_file }
import ../main
import ../model { ModelPlant, ModelSkid, Sample }

// Runs the plant, audits its log against the model, and returns that log.
fn run_audited(plant: ModelPlant) -> List<Text> {
  write_file("plant.json", model.settings_of(plant))
  for skid in plant.skids { write_file("{skid.name}.csv", model.feed_of(skid)) }

  // The feeds are named in the opposite order to the skids.
  names = plant.skids.reversed().map(skid => "{skid.name}.csv").join(" ")
  write_file("dockets.txt", model.dockets_of(plant))
  deliveries = if plant.capacity is none { "" } else { "--deliveries dockets.txt" }
  result = run_command("plant.json {names} --tank {plant.level} {deliveries}")
  expect result.exit_code == 0
  log = model.entries_in(result.stdout)
  model.audit(log, plant)
  log
}

type SmallFlow = Int where 0 <= it <= 500
type RichMethane = Int where 93 <= it <= 100
type Samples = List<(SmallFlow, RichMethane)> where it.size <= 5
type Level = Int where 0 <= it <= 2000

fn with_nitrogen(samples: [(SmallFlow, RichMethane)]) -> List<Sample> {
  samples.map(((flow, methane)) => Sample { flow, methane, nitrogen: 100 - methane })
}

fn two_model_skids(north: Samples, south: Samples, level: Int) -> ModelPlant {
  ModelPlant {
    level,
    reserve: 500,
    period: 60,
    skids: [
      ModelSkid {
        name: "north",
        floor: 37_500,
        ceiling: 39_000,
        max_draw: 900,
        samples: with_nitrogen(north),
      },
      ModelSkid {
        name: "south",
        floor: 37_000,
        ceiling: 37_600,
        max_draw: 400,
        samples: with_nitrogen(south),
      },
    ],
  }
}

test "the log agrees with a simple model" (samples: [Samples; 2], start: Level) with scenarios {
  scenarios.run(main.main, autostart: false, () => {
    _ = run_audited(two_model_skids(samples[0], samples[1], start))
  })
}

test "the log agrees with the model in any order of the skids' tasks" with scenarios {
  samples: Samples = [(500, 96), (500, 99), (500, 93), (500, 100), (500, 98)]
  scenarios.run(main.main, autostart: false, () => simulate(only: [], () => {
    _ = run_audited(two_model_skids(samples, samples, 1400))
  }))
}

// Whichever skid asks last finds enough for its floor, but not for all that it wants.
test "margins are cut short by a ceiling, a maximum or the reserve, in any order" with scenarios {
  samples = with_nitrogen([(500, 96)])
  north = ModelSkid { name: "north", floor: 37_500, ceiling: 39_000, max_draw: 900, samples }
  skids = [
    ModelSkid { ..north, margin: 200 },
    ModelSkid { ..north, name: "south", margin: 200, ceiling: 37_650 },
    ModelSkid { ..north, name: "east", margin: 200, max_draw: 390 },
    ModelSkid { ..north, name: "west", margin: 100 },
  ]

  scenarios.run(main.main, autostart: false, () => simulate(only: [], () => {
    log = run_audited(ModelPlant { level: 2080, reserve: 500, period: 60, skids })
    expect log.count(entry => entry.contains(": granted")) == 4
    expect log.last() == "end: 500 g in the tank"
  }))
}

test "every kind of answer has the right figures, whatever the period" with scenarios {
  period = each(1, 7, 3600, 86_400)
  samples = with_nitrogen([(500, 96), (500, 99), (0, 96), (500, 100), (500, 93), (400, 95)])
  plant = ModelPlant {
    level: 19 * period,
    reserve: 3 * period,
    period,
    skids: [
      ModelSkid { name: "north", floor: 37_500, ceiling: 39_000, max_draw: 15 * period, samples },
      ModelSkid { name: "south", floor: 37_000, ceiling: 37_600, max_draw: 7 * period, samples },
      ModelSkid { name: "west", floor: 37_400, ceiling: 37_400, max_draw: 9 * period, samples },
    ],
  }

  scenarios.run(main.main, autostart: false, () => {
    log = run_audited(plant).join("\n")
    for kind in [
      "leaving", "already in band", "above its band", "no gas", "overshoots", "maximum draw",
      "above its reserve",
    ] {
      expect log.contains(kind)
    }
  })
}

// Amounts are drawn for each second of the period, so that they're near what the skids need.
type Rate = Int where 0 <= it <= 40
type Floor = Int where 35_000 <= it <= 38_000
type Width = Int where 0 <= it <= 2000
type Period = Int where 1 <= it <= 86_400
type Trace = Int where 0 <= it <= 3
type Total = Int where 99 <= it <= 101
data DrawnSample { flow: SmallFlow, inert: [Trace; 3], total: Total }
type DrawnSamples = List<DrawnSample> where it.size <= 5
type DrawnLoads = List<(Trace, Rate)> where it.size <= 5
data DrawnSkid { floor: Floor, width: Width, margin: Width?, max_rate: Rate, samples: DrawnSamples }

test "the log agrees with the model for any settings" (
  period: Period,
  level_rate: Rate,
  reserve_rate: Rate,
  low_rate: Rate?,
  room_rate: Rate?,
  loads: DrawnLoads,
  drawn: [DrawnSkid; 3],
) with scenarios {
  skids = [0, 1, 2].map(i => ModelSkid {
    name: ["west", "north", "south"][i],
    floor: drawn[i].floor,
    ceiling: drawn[i].floor + drawn[i].width,
    margin: drawn[i].margin,
    max_draw: drawn[i].max_rate * period,
    samples: drawn[i].samples.map(sample => Sample {
      flow: sample.flow,
      methane: sample.total - sample.inert.sum(),
      carbon_dioxide: sample.inert[0],
      nitrogen: sample.inert[1],
      oxygen: sample.inert[2],
    }),
  })

  deliveries =
    loads.map(((docket, rate)) => (Text(["d-1", "D-1", "D-2", "d1"][docket]), (rate + 1) * period))
  plant = ModelPlant {
    level: 2 * level_rate * period,
    reserve: reserve_rate * period,
    low: low_rate.map(rate => 2 * rate * period),
    capacity: room_rate.map(rate => 2 * (level_rate + rate) * period),
    deliveries: if room_rate is none { [] } else { deliveries },
    period,
    skids,
  }

  scenarios.run(main.main, autostart: false, () => { _ = run_audited(plant) })
}
