// Skids that aim above their floors.
import server/scenarios { CommandResult }
import ./setup { Setup, SkidSetup, in_band, lean, lean_grant, less_lean, less_lean_grant, north }

test "a skid aims for its floor plus its margin" with scenarios {
  skid = SkidSetup { ..north(lean + less_lean), margin: "0.2" }
  result = Setup { skids: [skid] }.run(tank: 5000)
  expect result.exit_code == 0
  expect result.stdout.lines() == [
    "start: 5000 g in the tank, with a reserve of 500 g",
    "north line 2: granted 499 g: 36.195 to 37.700 MJ/m3 "
      + "(CH4 93.50%, C3H8 2.61%, CO2 1.95%, N2 1.46%, O2 0.49%), leaving 4501 g in the tank",
    "north line 3: granted 490 g: 36.271 to 37.701 MJ/m3 "
      + "(CH4 93.81%, C3H8 2.48%, CO2 1.85%, N2 1.37%, O2 0.49%), leaving 4011 g in the tank",
    "north: stopped: its feed has ended",
    "total north: 989 g, grants 2, refusals 0",
    "total: 5000 g at the start, 0 g delivered, 989 g granted",
    "end: 4011 g in the tank",
  ]
}

test "a skid that can't have its whole margin gets the most that it may" with scenarios {
  skid = SkidSetup { ..north(lean + lean + lean), margin: "0.2", max_draw_grams: 470 }
  result = Setup { capacity_grams: 200_000, skids: [skid] }.run(tank: 1410)
  expect result.exit_code == 0
  expect result.stdout.lines() == [
    "start: 1410 g in the tank, with a reserve of 500 g",
    "north line 2: granted 470 g: 36.195 to 37.615 MJ/m3 "
      + "(CH4 93.64%, C3H8 2.46%, CO2 1.95%, N2 1.46%, O2 0.49%), leaving 940 g in the tank",
    "north line 3: granted 440 g: 36.195 to 37.526 MJ/m3 "
      + "(CH4 93.79%, C3H8 2.30%, CO2 1.95%, N2 1.47%, O2 0.49%), leaving 500 g in the tank",
    "north line 4: refused: needs 431 g, but the tank has 0 g above its reserve",
    "north: stopped: its feed has ended",
    "total north: 910 g, grants 2, refusals 1",
    "total: 1410 g at the start, 0 g delivered, 910 g granted",
    "end: 500 g in the tank",
  ]
}

test "a margin stops under the ceiling, of a band that's written in quotes" with scenarios {
  skid = SkidSetup { ..north(lean + in_band), floor: `"37.5"`, ceiling: `"37.7"`, margin: "0.5" }
  result = Setup { skids: [skid] }.run(tank: 5000)
  expect result.exit_code == 0
  expect result.stdout.lines() == [
    "start: 5000 g in the tank, with a reserve of 500 g",
    "north line 2: granted 498 g: 36.195 to 37.697 MJ/m3 "
      + "(CH4 93.50%, C3H8 2.60%, CO2 1.95%, N2 1.46%, O2 0.49%), leaving 4502 g in the tank",
    "north line 3: granted 0 g: the gas is already in band at 37.553 MJ/m3",
    "north: stopped: its feed has ended",
    "total north: 498 g, grants 2, refusals 0",
    "total: 5000 g at the start, 0 g delivered, 498 g granted",
    "end: 4502 g in the tank",
  ]
}

test "a margin of zero is the same as none" with scenarios {
  skid = north(lean + in_band + less_lean)
  without = Setup { skids: [skid] }.run(tank: 5000)
  result = Setup { skids: [SkidSetup { ..skid, margin: "0" }] }.run(tank: 5000)
  expect result == without and result.exit_code == 0
  expect result.stdout.lines() == [
    "start: 5000 g in the tank, with a reserve of 500 g",
    "north line 2: {lean_grant}, leaving 4569 g in the tank",
    "north line 3: granted 0 g: the gas is already in band at 37.553 MJ/m3",
    "north line 4: {less_lean_grant}, leaving 4149 g in the tank",
    "north: stopped: its feed has ended",
    "total north: 851 g, grants 3, refusals 0",
    "total: 5000 g at the start, 0 g delivered, 851 g granted",
    "end: 4149 g in the tank",
  ]
}

test "the smallest margin counts" with scenarios {
  skid = SkidSetup { ..north("1800,95.5,2.4,1.6,0.4\n"), margin: "0.001", max_draw_grams: 9000 }
  result = Setup { period_seconds: 300, skids: [skid] }.run(tank: 50_000)
  expect result.exit_code == 0
  expect result.stdout.lines() == [
    "start: 50000 g in the tank, with a reserve of 500 g",
    "north line 2: granted 7226 g: 36.043 to 37.501 MJ/m3 "
      + "(CH4 93.19%, C3H8 2.52%, CO2 2.34%, N2 1.56%, O2 0.39%), leaving 42774 g in the tank",
    "north: stopped: its feed has ended",
    "total north: 7226 g, grants 1, refusals 0",
    "total: 50000 g at the start, 0 g delivered, 7226 g granted",
    "end: 42774 g in the tank",
  ]
}

test "a margin is only for lean gas that's flowing" with scenarios {
  readings = in_band + "600,100,0,0,0\n0,96,2,1.5,0.5\n600,99.4,0.3,0.2,0.1\n" + lean
  skid = SkidSetup { ..north(readings), ceiling: "37.7", margin: "0.05" }
  result = Setup { skids: [skid] }.run(tank: 5000)
  expect result.exit_code == 0
  expect result.stdout.lines() == [
    "start: 5000 g in the tank, with a reserve of 500 g",
    "north line 2: granted 0 g: the gas is already in band at 37.553 MJ/m3",
    "north line 3: refused: the gas is above its band at 37.704 MJ/m3",
    "north line 4: refused: no gas is flowing",
    "north line 5: granted 24 g: 37.477 to 37.550 MJ/m3 "
      + "(CH4 99.27%, C3H8 0.13%, CO2 0.30%, N2 0.20%, O2 0.10%), leaving 4976 g in the tank",
    "north line 6: granted 448 g: 36.195 to 37.550 MJ/m3 "
      + "(CH4 93.75%, C3H8 2.35%, CO2 1.95%, N2 1.46%, O2 0.49%), leaving 4528 g in the tank",
    "north: stopped: its feed has ended",
    "total north: 472 g, grants 3, refusals 2",
    "total: 5000 g at the start, 0 g delivered, 472 g granted",
    "end: 4528 g in the tank",
  ]
}

test "the level, the warning and the totals count a margin's grams" with scenarios {
  skids = [SkidSetup { ..north(lean + less_lean), margin: "0.125" }]
  plant = Setup { capacity_grams: 10_000, low_grams: 2350, skids, dockets: "D-7,2000\n" }
  result = plant.run(tank: 800)
  expect result.exit_code == 0
  expect result.stdout.lines() == [
    "start: 800 g in the tank, with a reserve of 500 g",
    "warning: the tank is low, at 800 g",
    "deliveries line 1: accepted D-7: 2000 g, making 2800 g in the tank",
    "north line 2: granted 474 g: 36.195 to 37.626 MJ/m3 "
      + "(CH4 93.62%, C3H8 2.48%, CO2 1.95%, N2 1.46%, O2 0.49%), leaving 2326 g in the tank",
    "warning: the tank is low, at 2326 g",
    "north line 3: granted 464 g: 36.271 to 37.626 MJ/m3 "
      + "(CH4 93.94%, C3H8 2.35%, CO2 1.86%, N2 1.37%, O2 0.49%), leaving 1862 g in the tank",
    "north: stopped: its feed has ended",
    "total north: 938 g, grants 2, refusals 0",
    "total: 800 g at the start, 2000 g delivered, 938 g granted",
    "end: 1862 g in the tank",
  ]
}

test "nothing runs if a margin is wrong" with scenarios {
  (margin, reason) = each(
    ("-0.1", "must be at least 0"),
    ("0.0005", "must have at most 3 digits after the point"),
    (`"0.2"`, "must be a number"),
  )
  skid = SkidSetup { ..north(lean), margin }
  expect Setup { skids: [skid] }.run(tank: 5000)
    == CommandResult { exit_code: 2, stderr: "enrich: plant.json: \"skids[0].margin\": {reason}\n" }
}
