// The command line, and settings that keep a run from starting. The other whole runs are in runs/.
import server/scenarios { CommandResult, run_command, write_file }
import ./model { header }
import ./runs/setup { Setup, lean, lean_grant, north, south }

test "nothing is granted if a setting is wrong" with scenarios {
  plant = Setup { skids: [north(lean), south("")] }
  plant.with_files(() => {
    expect run_command("other.json south.csv north.csv --tank 1000")
      == CommandResult { exit_code: 2, stderr: "enrich: \"other.json\": no such file or folder\n" }
    for tank in ["", "--tank=-1", "--tank 1.5"] {
      result = run_command("plant.json south.csv north.csv {tank}")
      expect result.exit_code == 2 and result.stdout == "" and result.stderr.contains("--tank")
    }
  })

  expect Setup { ..plant, reserve_grams: -1 }.run(tank: 1000) == CommandResult {
    exit_code: 2,
    stderr: "enrich: plant.json: \"reserve_grams\": must be at least 0\n",
  }
}

test "the tank may start full, but not over its capacity" with scenarios {
  plant = Setup { capacity_grams: 10_000, skids: [north(lean)] }
  expect plant.run(tank: 10_000).exit_code == 0
  expect plant.run(tank: 10_001) == CommandResult {
    exit_code: 2,
    stderr: "enrich: --tank 10001 is over the capacity of 10000 g\n",
  }
}

test "nothing runs if --tank or --deliveries is given twice" with scenarios {
  (options, name) = each(
    ("--tank 600 --tank 100000 --no-times", "--tank"),
    ("--tank=600 --no-times --tank 600", "--tank"),
    ("--tank 600 --deliveries a --deliveries b --no-times", "--deliveries"),
    ("--deliveries a --tank 600 --no-times --deliveries=a", "--deliveries"),
  )
  Setup { capacity_grams: 200_000, skids: [north(lean)] }.with_files(() => {
    write_file("a", "D-1,5000\n")
    write_file("b", "D-2,100\n")
    result = run_command("plant.json north.csv {options}")
    expect result.exit_code == 2 and result.stdout == ""
    expect result.stderr.contains("{name} was given twice")
  })
}

test "--no-times may be given twice" with scenarios {
  Setup { capacity_grams: 200_000, skids: [north(lean)] }.with_files(() => {
    write_file("a", "D-1,5000\n")
    result = run_command("plant.json north.csv --no-times --tank=600 --deliveries=a --no-times")
    expect result.exit_code == 0
    expect result.stdout.lines() == [
      "start: 600 g in the tank, with a reserve of 500 g",
      "deliveries line 1: accepted D-1: 5000 g, making 5600 g in the tank",
      "north line 2: {lean_grant}, leaving 5169 g in the tank",
      "north: stopped: its feed has ended",
      "total north: 431 g, grants 1, refusals 0",
      "total: 600 g at the start, 5000 g delivered, 431 g granted",
      "end: 5169 g in the tank",
    ]
  })
}

test "a skid's feed is the one with its name, in any folder and any order" with scenarios {
  Setup { skids: [north(""), south("")] }.with_files(() => {
    write_file("feeds/north.csv", header + lean)
    result = run_command("plant.json south.csv feeds/north.csv --tank 1000")
    expect result.exit_code == 0 and result.stdout.contains("north line 2: {lean_grant}")
  })
}

test "each skid must have exactly one feed" with scenarios {
  (given, message) = each(
    ("feeds/north.csv", "no feed is called south.csv"),
    ("feeds/north.csv feeds/south.csv west.csv", "west.csv is no skid's feed"),
    ("feeds/north.csv feeds/south.csv north.csv", "two feeds are called north.csv"),
  )
  Setup { skids: [north(lean), south(lean)] }.with_files(() => {
    expect run_command("plant.json {given} --tank 1000")
      == CommandResult { exit_code: 2, stderr: "enrich: {message}\n" }
  })
}

test "a spare feed is refused, even if it's there and sound" with scenarios {
  Setup { skids: [north(lean)] }.with_files(() => {
    write_file("west.csv", header + lean)
    expect run_command("plant.json north.csv west.csv --tank 1200 --no-times")
      == CommandResult { exit_code: 2, stderr: "enrich: west.csv is no skid's feed\n" }
  })
}
