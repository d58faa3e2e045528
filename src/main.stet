// The command: reads the two files, and prints the answer.
import cli
import io
import system
import ./best_site
import ./lander
import ./report
import ./safety
import ./terrain

// Maps where a four-legged lander can rest safely. Exits with 0 if a site is safe, 1 if none is,
// and 2 for bad input.
data Options {
  terrain: cli.FileOrDash,  // rows of whole-number heights, with ? for unknown
  lander: cli.File,         // the feet, belly and limits, in JSON
}

Options is cli.Cli { terrain as "TERRAIN", lander as "LANDER" }

data BadInput { message: Text }
data Answer { text: Text, is_safe: Bool }

fn read_terrain(file: cli.FileOrDash) -> terrain.Terrain {
  source = io.reader_or_stdin(file.path()).read_all() catch e {
    fail BadInput { message: e.unquoted() }
  }

  terrain.parse(source) catch e { fail BadInput { message: "{file.text()}: {e}" } }
}

fn read_lander(file: cli.File) -> lander.Lander {
  source = io.reader(file.path()).read_all() catch e { fail BadInput { message: e.unquoted() } }
  lander.parse(source) catch e { fail BadInput { message: "{file.text()}: {e}" } }
}

fn run(options: Options) -> Answer {
  craft = read_lander(options.lander)
  ground = read_terrain(options.terrain)
  map = safety.survey(ground, craft)
  best = best_site.find(map)
  Answer { text: report.full_text(map, best), is_safe: best is not none }
}

fn main() -> u8 {
  options = cli.read<Options>("footpad") catch e { return cli.report(e) }
  answer = run(options) catch e {
    return io.report(2, "footpad: {system.unquoted_line(e.message)}")
  }

  io.write_stdout(answer.text) catch e {
    return io.report(3, "footpad: the output is incomplete: {e}")
  }

  if answer.is_safe { 0 } else { 1 }
}
