// enrich PLANT FEEDS --tank GRAMS
import cli
import io
import system
import ./controller
import ./gas { Grams }
import ./plant

// Shares one tank of propane among a plant's skids, and logs each grant and refusal.
data Options {
  plant: cli.File,  // a JSON file with the reserve, and each skid's band and maximum draw
  feeds: cli.File,  // a folder with each skid's readings, in a file or a named pipe called NAME.csv
  tank: Grams,      // the grams of propane that are in the tank now
}

Options is cli.Cli { plant as "PLANT", feeds as "FEEDS", tank as "--tank GRAMS" }

fn main() -> u8 {
  options = cli.read<Options>("enrich") catch e { return cli.report(e) }
  source = io.read(options.plant.path()) catch e { return io.report(2, "enrich: {e}") }
  settings = plant.parse(source) catch e {
    return io.report(2, "enrich: {options.plant}: {system.unquoted_line("{e}")}")
  }

  is_sound = controller.run(settings, options.tank, options.feeds.path()) catch _ {
    return io.report(3, "enrich: stopped, because the log can't be written")
  }

  if is_sound {
    0
  } else {
    io.report(1, "enrich: some readings couldn't be used, as the log says")
  }
}
