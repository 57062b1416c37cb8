// cableway SITE
import cli
import io
import system
import ./site

// Works out how a cable hangs across towers, and where a traveling load brings it too low.
data Options { site: cli.File }

Options is cli.Cli { site as "SITE" }

table Outcome | exit_code: u8 {
  clear       | 0
  bad_file    | 2
}

fn run(options: Options) -> Outcome {
  layout = site.parse(io.read_text(options.site.path()))
  Console.print("{layout.towers.size} towers on {layout.ground.points.size} survey points")
  :clear
}

fn complain(outcome: Outcome, message: Str) -> u8 {
  io.report(outcome.exit_code, "cableway: {system.unquoted_line(message)}")
}

fn main() -> u8 {
  options = cli.read<Options>("cableway") catch e { return cli.report(e) }
  outcome = run(options) catch failure {
    return match failure {
      io.Error(error) => complain(:bad_file, "{error}")
      site.Mistake(mistake) => {
        place = if mistake.line is some(line) { "line {line}: " } else { "" }
        complain(:bad_file, "{place}{mistake.message}")
      }
    }
  }

  outcome.exit_code
}
