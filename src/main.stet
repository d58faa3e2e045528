// The command: reads the files, and prints the answer.
must not panic

import cli
import io
import parallel
import system
import ./best_site
import ./comparison
import ./explain
import ./geometry
import ./lander
import ./notation { NoData, Notation }
import ./onboard
import ./report
import ./safety
import ./terrain
import ./terrain_reader

// Maps where a four-legged lander can rest safely. Exits with 0 if a site is safe, 1 if none is,
// and 2 for bad input. With --onboard, 1 means that an unsafe site was accepted or chosen.
// Only --no-data may be given more than once. Its number has up to 18 digits, and 1 to 9 after any
// point. An onboard file holds one map, and nothing else but a usual report's legend and best site.
data Options {
  terrain: cli.FileOrDash,  // rows of heights, with ? for unknown, and no empty cells
  lander: cli.File,  // the feet, belly and limits, in UTF-8 JSON
  site: safety.Site?,  // explain this site's verdict, in place of the map
  no_data: List<NoData>,  // read this number in the terrain as ?; a point needs --height-unit
  height_unit: geometry.HeightUnit?,  // multiply each height by N, and allow a point, as in -1.045
  onboard: cli.File?,  // score this onboard hazard map, in place of the map
  scale: onboard.Scale?,  // each onboard cell covers K by K sites, or just one if left out
  chosen: safety.Site?,  // the site that the onboard software picked, in terrain cells
}
  where onboard is not none or scale is none, "--scale needs --onboard",
    onboard is not none or chosen is none, "--chosen needs --onboard",
    onboard is none or site is none, "--site can't be used with --onboard",
    height_unit is not none or no_data.all(marker => not marker.written.has('.')),
    "--no-data can have a point only with --height-unit"

Options is cli.Cli {
  terrain as "TERRAIN",
  lander as "LANDER",
  site as "--site X,Y",
  no_data as "--no-data N",
  height_unit as "--height-unit N",
  onboard as "--onboard FILE",
  scale as "--scale K",
  chosen as "--chosen X,Y"
}

data BadInput { message: Text }

// `passes` gives the exit code. A map passes if some site is safe, and --site if that one is. A
// comparison passes if no unsafe site is accepted or chosen, even if no site is safe.
data Answer { text: Text, passes: Bool }

// Reads and parses a file, or standard input if there's no path. Any refusal names the file.
fn read_input<T: Owned, E: Shown>(name: Str, path: Path?, parse: fn([u8]) -> T fails E) -> T {
  source = io.reader_or_stdin(path).read_all() catch e { fail BadInput { message: e.unquoted() } }
  parse(source) catch e { fail BadInput { message: "{name}: {e}" } }
}

fn check_on_map(option: Str, site: safety.Site, ground: terrain.Terrain) {
  if site.x >= ground.width or site.y >= ground.rows.size {
    last = geometry.place_text(ground.width - 1, ground.rows.size - 1)
    fail BadInput { message: "{option} {site} is off the map, which ends at {last}" }
  }
}

fn answer_for_map(ground: terrain.Terrain, craft: lander.Lander) -> Answer {
  map = safety.survey(ground, craft)
  best = best_site.find(map)
  Answer { text: report.full_text(map, best), passes: best is not none }
}

fn answer_for_site(ground: terrain.Terrain, craft: lander.Lander, site: safety.Site) -> Answer {
  check_on_map("--site", site, ground)
  Answer {
    text: explain.site_text(ground, craft, site),
    passes: safety.judge(ground, craft, site) == :safe,
  }
}

fn answer_for_onboard(
  ground: terrain.Terrain,
  craft: lander.Lander,
  map: onboard.OnboardMap,
  chosen: safety.Site?,
) -> Answer {
  proved require map.width == ground.width and map.height == ground.rows.size

  // The harm that must never happen, in terms of the ground and not the marks: a pass, though the
  // lander couldn't rest safely at a site that the onboard software accepted or chose.
  claim if succeeds and result.passes {
    every y in 0..map.height {
      every x in 0..map.width {
        if map.accepts(x, y) { safety.is_right(:safe, ground, craft, x, y) }
      }
    }
  }

  claim if succeeds and result.passes and chosen is some(site) {
    safety.is_right(:safe, ground, craft, site.x, site.y)
  }

  if chosen is some(site) { check_on_map("--chosen", site, ground) }
  reference = safety.survey(ground, craft)

  // Each search for a farthest site takes one core, so the two run side by side.
  ((best, marks), (worst, choice)) = parallel.both_complete(
    () => (best_site.find(reference), comparison.marks(reference, map)),
    () => (
      comparison.worst_miss(reference, map),
      chosen.map(site => comparison.judge_choice(reference, site)),
    ),
  )

  Answer {
    text: report.comparison_text(marks, best, worst, choice),
    passes: comparison.passes(reference, map, chosen),
  }
}

fn run(options: Options) -> Answer {
  craft = read_input(options.lander.text(), options.lander.path(), source => lander.parse(source))
  no_data = Set.of(options.no_data.map(marker => marker.number))
  ground = read_input(options.terrain.text(), options.terrain.path(), source => {
    terrain_reader.parse(source, Notation { no_data, unit: options.height_unit })
  })

  if options.onboard is some(file) {
    map = read_input(file.text(), file.path(), source => {
      onboard.parse(source, ground.width, ground.rows.size, options.scale else 1)
    })

    answer_for_onboard(ground, craft, map, options.chosen)
  } else if options.site is some(site) {
    answer_for_site(ground, craft, site)
  } else {
    answer_for_map(ground, craft)
  }
}

// Returns `exit_code`, or 3 if the text couldn't all be written.
fn print(text: Str, exit_code: u8) -> u8 {
  io.write_stdout(text) catch e {
    return io.report(3, "footpad: the output is incomplete: {e}")
  }

  exit_code
}

fn main() -> u8 {
  // Console can't report lost output, so it's never used, even by a library.
  claim Console.print never called
  claim Console.line never called
  claim if result is not 2 | 3 { io.write_stdout returned _ }

  options = cli.read<Options>("footpad", reject_repeats: true, prints_help: false) catch e {
    if e.reason is not :help { return cli.report(e) }
    return print(e.help.map(line => "{line.unquoted()}\n").join(""), 0)
  }

  answer = run(options) catch e {
    return io.report(2, "footpad: {system.unquoted_line(e.message)}")
  }

  print(answer.text, if answer.passes { 0 } else { 1 })
}
