// cableway SITE --drawing FILE
import cli
import io
import ./drawing
import ./plan
import ./report
import ./site
import ./wording

// Works out how a cable hangs across towers, and where a traveling load brings it too low.
data Options {
  site: cli.File,
  drawing: cli.File,  // save the side view here, as SVG
}

Options is cli.Cli { site as "SITE", drawing as "-d --drawing FILE" }

table Outcome | exit_code: u8 {
  passes      | 0
  fails_check | 1
  bad_file    | 2
  unsolved    | 3
}

const no_plan = "there's no plan, so the drawing wasn't saved, and any earlier one is out of date"

fn run(options: Options) -> Outcome {
  claim if succeeds and result is :passes { plan.Plan.passes returned true }
  claim if succeeds and result is :passes | :fails_check { io.write_stdout returned _ }

  // Nothing is shown or saved unless the whole line solved.
  claim before io.write_stdout(_) { plan.solve returned _ }
  claim before io.save(_, _) { plan.solve returned _ }

  // Whatever keeps the site from being read or solved, she's told not to trust an earlier drawing.
  claim site.parse returned _ or io.print_error("cableway: {no_plan}") called
  claim after plan.solve(_) failed _ { io.print_error("cableway: {no_plan}") called }

  layout = site.parse(io.read_text(options.site.path())) catch failure {
    match failure {
      io.Error(error) => complain("{error}")
      site.Mistake(mistake) => {
        prefix = if mistake.line_number is some(number) { "line {number}: " } else { "" }
        complain("{prefix}{mistake.message}")
      }
    }

    complain(no_plan)
    return :bad_file
  }

  if io.is_same_file(options.site.path(), options.drawing.path()) {
    complain("the drawing would overwrite the site file")
    return :bad_file
  }

  solved = plan.solve(layout) catch failure {
    for problem in failure.problems { complain(wording.problem(layout, problem)) }
    if failure.is_held_limit {
      complain("a tied-off line is only planned if it would also solve when held at that tension")
    }

    complain(no_plan)
    return :unsolved
  }

  io.save(options.drawing.path(), drawing.draw(solved))
  io.write_stdout(report.write(solved))
  if solved.passes() { :passes } else { :fails_check }
}

fn complain(message: Str) { io.print_error("cableway: {message}") }

fn main() -> u8 {
  options = cli.read<Options>("cableway") catch e { return cli.report(e) }
  outcome = run(options) catch error {
    complain("{error}")
    :bad_file
  }

  outcome.exit_code
}
