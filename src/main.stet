// powercut LAYOUT FOLDER [--roster FILE]
import cli
import io
import system
import ./folders
import ./layout { Layout }
import ./layout_file
import ./report
import ./roster { NotANumber, parse_roster }
import ./survey { Outcome, Survey }

// The survey only ever reads.
claim never uses files except [files.read]

const could_not_start: u8 = 2

// Surveys a crew's folders for the scars of power loss, and says which version of each file to
// keep.
data Options {
  layout: cli.File,   // the file that describes the record layout
  folder: cli.File,   // the folder to survey, with all that's below it
  roster: cli.File?,  // the households that were visited, one on each line
}

Options is cli.Cli {
  layout as "LAYOUT", folder as "FOLDER", roster as "--roster FILE"
}

data CouldNotStart { reason: Text }

fn read_layout(file: cli.File) -> Layout {
  layout_file.parse(io.read_text(file.path())) catch layout_file.InvalidLayout(invalid) {
    place = if invalid.line is some(line) { "{file.text()}:{line}" } else { "{file.text()}" }
    fail CouldNotStart { reason: "{place}: {invalid.problem}" }
  }
}

fn read_roster(layout: Layout, file: cli.File) -> List<Text> {
  parse_roster(layout, io.read_text(file.path())) catch NotANumber(invalid) {
    fail CouldNotStart { reason: "{file.text()}:{invalid.line}: expected a household's number" }
  }
}

fn run(options: Options) -> Survey {
  // It surveys the folder that was named, with the layout and the roster that were read.
  claim before folders.survey_folder(layout, roster, path) {
    path.display() == options.folder.path().display()
      and (any read_layout(_) returned given { identical(given, layout) })
      and (options.roster is none or any read_roster(_, _) returned given { given == roster })
  }

  layout = read_layout(options.layout)
  roster: List<Text> = if options.roster is some(file) { read_roster(layout, file) } else { [] }
  survey = folders.survey_folder(layout, roster, options.folder.path())

  // A wrong folder or pattern mustn't look like a clean bill of health.
  if survey.groups.is_empty() and survey.obstacles.is_empty() {
    fail CouldNotStart { reason: "{options.folder.text()}: no file fits the layout's patterns" }
  }

  survey
}

fn complain(exit_code: u8, message: Str) -> u8 {
  io.report(exit_code, "powercut: {system.unquoted_line(message)}")
}

fn main() -> u8 {
  // It gives up without a survey only if the command line, the layout or the roster is at fault.
  claim folders.survey_folder called
    or cli.read<Options> failed _
    or read_layout failed _
    or read_roster failed _

  // What's printed is the report of the folder's survey, and the exit code is that survey's
  // outcome.
  claim folders.survey_folder.calls.size <= 1
  claim folders.survey_folder returned _ or result == 2 or cli.read<Options> failed _
  claim if io.with_stdout failed _ {
    result == 3
  } else {
    every folders.survey_folder(_, _, _) returned survey {
      if survey.groups.size + survey.obstacles.size == 0 {
        result == 2
      } else {
        result == survey.outcome().exit_code and io.printed() == report.render(survey)
      }
    }
  }

  // A survey that couldn't read something always exits with 3.
  claim every folders.survey_folder(_, _, _) returned survey {
    if survey.obstacles.size > 0 or any group in survey.groups { group.obstacles.size > 0 } {
      result == 3
    }
  }

  options = cli.read<Options>("powercut") catch e { return cli.report(e) }
  survey = run(options) catch failure {
    return match failure {
      CouldNotStart(refusal) => complain(could_not_start, refusal.reason)
      io.Error(error) => complain(could_not_start, error.unquoted())
    }
  }

  io.with_stdout(add => add(report.render(survey))) catch error {
    return complain(Outcome.incomplete.exit_code, "the report is incomplete: {error.unquoted()}")
  }

  survey.outcome().exit_code
}
