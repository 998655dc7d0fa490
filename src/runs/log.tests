// The log's order, times, warnings and totals, and its reader going away.
import server/scenarios { run_command, start_command }
import ../model
import ./setup { Setup, in_band, lean, lean_grant, less_lean, less_lean_grant, north, south }

const south_grant =
  "granted 264 g: 36.195 to 37.001 MJ/m3 (CH4 94.66%, C3H8 1.40%, CO2 1.97%, N2 1.48%, O2 0.49%)"

test "skids take turns at the tank until it's down to its reserve" with scenarios {
  result = Setup { skids: [north(lean + lean), south(lean + lean)] }.run(tank: 1459)
  expect result.exit_code == 0 and result.stderr == ""
  expect result.stdout.lines() == [
    "start: 1459 g in the tank, with a reserve of 500 g",
    "north line 2: {lean_grant}, leaving 1028 g in the tank",
    "south line 2: {south_grant}, leaving 764 g in the tank",
    "north line 3: refused: needs 431 g, but the tank has 264 g above its reserve",
    "south line 3: {south_grant}, leaving 500 g in the tank",
    "north: stopped: its feed has ended",
    "south: stopped: its feed has ended",
    "total north: 431 g, grants 1, refusals 1",
    "total south: 528 g, grants 2, refusals 0",
    "total: 1459 g at the start, 0 g delivered, 959 g granted",
    "end: 500 g in the tank",
  ]
}

test "--no-times leaves the time and its space off each entry" with scenarios {
  Setup { skids: [north(lean), south("bad\n")] }.with_files(() => {
    command = "plant.json south.csv north.csv --tank 1000"
    timed = run_command(command).stdout
    expect timed.lines().all(line => line.cut(' ').0.ends_with("Z"))
    expect run_command("{command} --no-times").stdout == model.entries_in(timed).join("\n") + "\n"
  })
}

test "the totals count grants of 0 g and bad readings" with scenarios {
  result = Setup { skids: [north(lean + in_band + less_lean + "600,96,2,1.5,0")] }.run(tank: 1200)
  expect result.exit_code == 1
  expect result.stdout.lines() == [
    "start: 1200 g in the tank, with a reserve of 500 g",
    "north line 2: {lean_grant}, leaving 769 g in the tank",
    "north line 3: granted 0 g: the gas is already in band at 37.553 MJ/m3",
    "north line 4: refused: needs 420 g, but the tank has 269 g above its reserve",
    "north line 5: refused: bad reading: the line has no newline, so it may be cut short",
    "north: stopped: its feed has ended",
    "total north: 431 g, grants 2, refusals 2",
    "total: 1200 g at the start, 0 g delivered, 431 g granted",
    "end: 769 g in the tank",
  ]
}

test "only the grant that makes the tank low has a warning" with scenarios {
  skids = [north(lean + lean + in_band + less_lean + less_lean)]
  result = Setup { low_grams: 1338, skids }.run(tank: 2200)
  expect result.exit_code == 0
  expect result.stdout.lines() == [
    "start: 2200 g in the tank, with a reserve of 500 g",
    "north line 2: {lean_grant}, leaving 1769 g in the tank",
    "north line 3: {lean_grant}, leaving 1338 g in the tank",
    "warning: the tank is low, at 1338 g",
    "north line 4: granted 0 g: the gas is already in band at 37.553 MJ/m3",
    "north line 5: {less_lean_grant}, leaving 918 g in the tank",
    "north line 6: refused: needs 420 g, but the tank has 418 g above its reserve",
    "north: stopped: its feed has ended",
    "total north: 1282 g, grants 4, refusals 1",
    "total: 2200 g at the start, 0 g delivered, 1282 g granted",
    "end: 918 g in the tank",
  ]
}

test "a run that starts at or below the low mark warns at once, and not again" with scenarios {
  (start, position, level) = each((999, 1, 999), (1000, 1, 1000), (1001, 2, 570))
  log = Setup { low_grams: 1000, skids: [north(lean)] }.run(tank: start).stdout
  expect log.lines()[position] == "warning: the tank is low, at {level} g"
  expect log.count("warning") == 1
}

test "the controller exits with 3, and says why, when the log's reader goes away" with scenarios {
  Setup { skids: [north(lean), south(lean)] }.with_files(() => {
    process = start_command("plant.json south.csv north.csv --tank 1000")
    process.close_output()
    expect process.wait_for_exit(1m) == 3
    expect process.stderr() == "enrich: stopped, because the log can't be written\n"
  })
}
