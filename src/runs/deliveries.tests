// Deliveries from a plain file. The simulated disk has no pipes, so test/deliveries.sh has those.
import server/scenarios { CommandResult, run_command, write_file }
import ../model { header }
import ./setup { Setup, SkidSetup, lean, lean_grant, less_lean, less_lean_grant, north }

fn taking(dockets: Str, readings: Str) -> Setup {
  Setup { capacity_grams: 10_000, skids: [north(readings)], dockets }
}

test "a delivery is there for the first request, and the tank can get low again" with scenarios {
  plant = Setup { ..taking("D-7,1500\n", lean + less_lean + lean), low_grams: 1500 }
  result = plant.run(tank: 400)
  expect result.exit_code == 0
  expect result.stdout.lines() == [
    "start: 400 g in the tank, with a reserve of 500 g",
    "warning: the tank is low, at 400 g",
    "deliveries line 1: accepted D-7: 1500 g, making 1900 g in the tank",
    "north line 2: {lean_grant}, leaving 1469 g in the tank",
    "warning: the tank is low, at 1469 g",
    "north line 3: {less_lean_grant}, leaving 1049 g in the tank",
    "north line 4: {lean_grant}, leaving 618 g in the tank",
    "north: stopped: its feed has ended",
    "total north: 1282 g, grants 3, refusals 0",
    "total: 400 g at the start, 1500 g delivered, 1282 g granted",
    "end: 618 g in the tank",
  ]
}

test "a docket is accepted once, and may be sent again until it is" with scenarios {
  result = taking("D-7,5000\nD-8,9000\nd-7,5000\n\n D-8 , 4600 \nD-9,1\n", lean).run(tank: 400)
  expect result.exit_code == 0
  expect result.stdout.lines() == [
    "start: 400 g in the tank, with a reserve of 500 g",
    "deliveries line 1: accepted D-7: 5000 g, making 5400 g in the tank",
    "deliveries line 2: refused: D-8 brings 9000 g, but the tank has room for 4600 g",
    "deliveries line 3: refused: d-7 was accepted at line 1",
    "deliveries line 5: accepted D-8: 4600 g, making 10000 g in the tank",
    "deliveries line 6: refused: D-9 brings 1 g, but the tank has room for 0 g",
    "north line 2: {lean_grant}, leaving 9569 g in the tank",
    "north: stopped: its feed has ended",
    "total north: 431 g, grants 1, refusals 0",
    "total: 400 g at the start, 9600 g delivered, 431 g granted",
    "end: 9569 g in the tank",
  ]
}

test "a delivery that's cut short is refused, and none lifts the reserve" with scenarios {
  readings = lean + less_lean + "600,91,5,3.2,0.8\n"
  plant = Setup { ..taking("T1,300\r\nT2,520\r\nT3,50", readings), low_grams: 1000 }
  result = plant.run(tank: 100)
  expect result.exit_code == 1
  expect result.stdout.lines() == [
    "start: 100 g in the tank, with a reserve of 500 g",
    "warning: the tank is low, at 100 g",
    "deliveries line 1: accepted T1: 300 g, making 400 g in the tank",
    "deliveries line 2: accepted T2: 520 g, making 920 g in the tank",
    "deliveries line 3: refused: bad delivery: the line has no newline, so it may be cut short",
    "north line 2: refused: needs 431 g, but the tank has 420 g above its reserve",
    "north line 3: {less_lean_grant}, leaving 500 g in the tank",
    "north line 4: refused: needs 1054 g, which is over the skid's maximum draw",
    "north: stopped: its feed has ended",
    "total north: 420 g, grants 1, refusals 2",
    "total: 100 g at the start, 820 g delivered, 420 g granted",
    "end: 500 g in the tank",
  ]
}

test "each bad delivery says why, and a blank line is counted but not answered" with scenarios {
  huge = "1" + "0".repeat(25)
  result = taking("D-1,0\nD_1,500\n\nD-1 500\nD-1,{huge}\nD-1,0531\n", lean).run(tank: 400)
  expect result.exit_code == 1
  expect result.stdout.lines() == [
    "start: 400 g in the tank, with a reserve of 500 g",
    "deliveries line 1: refused: bad delivery: the grams must be a whole number above zero",
    "deliveries line 2: refused: bad delivery: "
      + "the docket must be made of ASCII letters, digits and -",
    "deliveries line 4: refused: bad delivery: the line must be DOCKET,GRAMS",
    "deliveries line 5: refused: D-1 brings {huge} g, but the tank has room for 9600 g",
    "deliveries line 6: accepted D-1: 531 g, making 931 g in the tank",
    "north line 2: {lean_grant}, leaving 500 g in the tank",
    "north: stopped: its feed has ended",
    "total north: 431 g, grants 1, refusals 0",
    "total: 400 g at the start, 531 g delivered, 431 g granted",
    "end: 500 g in the tank",
  ]
}

test "only a bad delivery makes the exit code 1, and the next line is still read" with scenarios {
  huge = "1" + "0".repeat(30)
  (line, reason, exit_code) = each(
    ("A,{huge}", "A was accepted at line 1", 0),
    ("B,{huge}", "B brings {huge} g, but the tank has room for 9999 g", 0),
    ("a,0", "bad delivery: the grams must be a whole number above zero", 1),
    ("B".repeat(9000) + ",1", "bad delivery: the line is longer than 4096 bytes", 1),
  )
  result = taking("a,1\n{line}\nb,2\n", readings: "").run(tank: 0)
  expect result.exit_code == exit_code
  expect result.stdout.lines()[2] == "deliveries line 2: refused: {reason}"
  expect result.stdout.lines()[3] == "deliveries line 3: accepted b: 2 g, making 3 g in the tank"
}

test "the deliveries are answered though the only feed has no header" with scenarios {
  skid = SkidSetup { feed: each(lean + lean, "\n" + header + lean) }
  result = Setup { capacity_grams: 10_000, skids: [skid], dockets: "D-7,5000\n" }.run(tank: 400)
  expect result.exit_code == 1
  expect result.stdout.lines() == [
    "start: 400 g in the tank, with a reserve of 500 g",
    "deliveries line 1: accepted D-7: 5000 g, making 5400 g in the tank",
    "north: stopped: the first line must be flow,methane,carbon_dioxide,nitrogen,oxygen",
    "total north: 0 g, grants 0, refusals 0",
    "total: 400 g at the start, 5000 g delivered, 0 g granted",
    "end: 5400 g in the tank",
  ]
}

test "nothing runs if the deliveries can't be taken" with scenarios {
  (capacity_grams, path, message) = each(
    (none, "north.csv", "--deliveries needs the plant to have capacity_grams"),
    (some(10_000), "missing.txt", `"missing.txt": no such file or folder`),
    (some(10_000), "dockets", `"dockets": it's a folder`),
  )
  Setup { capacity_grams, skids: [north(lean)] }.with_files(() => {
    write_file("dockets/today.txt", "D-7,5000\n")
    expect run_command("plant.json north.csv --no-times --tank 1200 --deliveries {path}")
      == CommandResult { exit_code: 2, stderr: "enrich: {message}\n" }
  })
}

test "a skid may be named deliveries only in a run that takes none" with scenarios {
  plant = Setup { capacity_grams: 10_000, skids: [SkidSetup { ..north(lean), name: "deliveries" }] }
  expect plant.run(tank: 1200).exit_code == 0
  expect Setup { ..plant, dockets: "" }.run(tank: 1200) == CommandResult {
    exit_code: 2,
    stderr: "enrich: --deliveries can't be used with a skid named deliveries\n",
  }
}
