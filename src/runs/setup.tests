// Plants and readings for main.tests and this folder, whose tests are whole runs on a fake disk.
import server/scenarios { CommandResult, run_command }
import ../main
import ../model { header }
import ../plant { Plant }

// A minute of this gas needs 431 g in the north skid, and 264 g in the south one.
pub const lean = "600,96,2,1.5,0.5\n"
pub const less_lean = "620,96.2,1.9,1.4,0.5\n"
pub const in_band = "600,99.6,0.2,0.1,0.1\n"

// What the log says of those in the north skid, with no margin.
pub const lean_grant =
  "granted 431 g: 36.195 to 37.500 MJ/m3 (CH4 93.83%, C3H8 2.26%, CO2 1.95%, N2 1.47%, O2 0.49%)"

pub const less_lean_grant =
  "granted 420 g: 36.271 to 37.501 MJ/m3 (CH4 94.15%, C3H8 2.13%, CO2 1.86%, N2 1.37%, O2 0.49%)"

// The band and the margin are written into the JSON as they are, so that a test can quote them.
pub data SkidSetup {
  name: Text = "north",
  floor: Text = "37.5",
  ceiling: Text = "39",
  margin: Text? = none,
  max_draw_grams: Int = 900,
  feed: Text?,  // all of NAME.csv, or none if that's missing
}

pub fn north(readings: Str) -> SkidSetup { SkidSetup { feed: header + readings } }

pub fn south(readings: Str) -> SkidSetup {
  SkidSetup { ..north(readings), name: "south", floor: "37", ceiling: "37.6", max_draw_grams: 400 }
}

pub data Setup {
  reserve_grams: Int = 500,
  period_seconds: Int = 60,
  capacity_grams: Int? = none,
  low_grams: Int? = none,
  skids: List<SkidSetup>,
  dockets: Text? = none,  // all of dockets.txt, which `run` then gives as the deliveries
}

fn SkidSetup.json(self) -> Text {
  "\{\"name\": \"{@name}\", \"band\": \{\"floor\": {@floor}, \"ceiling\": {@ceiling}}, "
    + (@margin.map(margin => "\"margin\": {margin}, ") else "")
    + "\"max_draw_grams\": {@max_draw_grams}}"
}

fn Setup.json(self) -> Text {
  "\{\"reserve_grams\": {@reserve_grams}, \"period_seconds\": {@period_seconds}, "
    + (@capacity_grams.map(grams => "\"capacity_grams\": {grams}, ") else "")
    + (@low_grams.map(grams => "\"low_grams\": {grams}, ") else "")
    + "\"skids\": [{@skids.map(skid => skid.json()).join(", ")}]}"
}

// Runs `scene` on a machine that has plant.json, the feeds and any dockets.txt.
pub fn Setup.with_files(self, scene: fn()) {
  var files: List<(Text, Text)> = [("plant.json", @json())]
  for skid in @skids { files.push(("{skid.name}.csv", skid.feed else continue)) }
  if @dockets is some(dockets) { files.push(("dockets.txt", dockets)) }
  scenarios.run(
    main.main,
    autostart: false,
    files: files.map(file => (file.0[..], file.1.bytes)),
    scene,
  )
}

// Runs the plant with no times in its log. The feeds are named in the opposite order to the skids.
pub fn Setup.run(self, tank: Int) -> CommandResult {
  feeds = @skids.reversed().map(skid => "{skid.name}.csv").join(" ")
  deliveries = if @dockets is none { "" } else { "--deliveries dockets.txt" }
  var result = CommandResult {}
  @with_files(() => {
    result = run_command("plant.json {feeds} --tank {tank} --no-times {deliveries}")
  })

  result
}

// Settings for a test that calls the controller directly. Each skid has north's band and maximum.
pub fn like_skids(names: [Str]) -> Plant {
  skids = names.map(name => SkidSetup { name, feed: none })
  plant.parse(Setup { capacity_grams: 100_000_000, skids }.json())
}
