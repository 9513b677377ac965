// powercut LAYOUT FOLDER [--roster FILE] [--restore OUT]
import cli
import io
import system
import ./destination { Unusable, WriteFailed }
import ./folders
import ./layout { Layout }
import ./layout_file
import ./report
import ./restoration { restore_groups }
import ./roster { NotANumber, parse_roster }
import ./survey { Outcome, Survey }

// Apart from saving OUT, the program only ever reads.
claim never uses files except [files.read, destination.save]

// It saves just what the survey gave, and only to the OUT that was named, once that's been checked.
claim before destination.save(out, restorations) {
  (any folders.survey_folder(_, _, _) returned survey { restorations == restore_groups(survey) })
    and any cli.read<Options>(_, _, _, _, _) returned options {
      options.restore is some(named)
        and identical(named, out)
        and destination.check(out, options.folder) returned _
    }
}

// A restore is never reported before it's been saved.
claim before io.with_stdout {
  every cli.read<Options>(_, _, _, _, _) returned options {
    options.restore is none or destination.save returned _
  }
}

const could_not_start: u8 = 2

// Surveys a crew's folders for the scars of power loss, and says which version of each file to
// keep.
data Options {
  layout: cli.File,    // the file that describes the record layout
  folder: cli.File,    // the folder to survey, with all that's below it
  roster: cli.File?,   // the households that were visited, one on each line
  restore: cli.File?,  // a new folder, to get one whole file for each group
}

Options is cli.Cli {
  layout as "LAYOUT", folder as "FOLDER", roster as "--roster FILE", restore as "--restore OUT"
}

data CouldNotStart { reason: Text }

fn read_layout(file: cli.File) -> Layout {
  layout_file.parse(io.read_text(file.path())) catch layout_file.InvalidLayout(invalid) {
    place = if invalid.line is some(line) { "{file.text()}:{line}" } else { "{file.text()}" }
    fail CouldNotStart { reason: "{place}: {invalid.problem}" }
  }
}

fn read_roster(layout: Layout, file: cli.File) -> List<Text> {
  parse_roster(layout, io.read_text(file.path())) catch NotANumber(invalid) {
    fail CouldNotStart { reason: "{file.text()}:{invalid.line}: expected a household's number" }
  }
}

fn run(options: Options) -> Survey {
  // It surveys the folder that was named, with the layout and the roster that were read.
  claim before folders.survey_folder(layout, roster, path) {
    path.display() == options.folder.path().display()
      and (any read_layout(_) returned given { identical(given, layout) })
      and (options.roster is none or any read_roster(_, _) returned given { given == roster })
  }

  layout = read_layout(options.layout)
  roster: List<Text> = if options.roster is some(file) { read_roster(layout, file) } else { [] }
  if options.restore is some(out) { destination.check(out, options.folder) }
  survey = folders.survey_folder(layout, roster, options.folder.path())

  // A wrong folder or pattern mustn't look like a clean bill of health.
  if survey.groups.is_empty() and survey.obstacles.is_empty() {
    fail CouldNotStart { reason: "{options.folder.text()}: no file fits the layout's patterns" }
  }

  survey
}

// Returns the report, once OUT is on the disk.
fn restore(survey: Survey, out: cli.File) -> Text {
  proved require every group in survey.groups { identical(group.layout, survey.layout) }

  restorations = restore_groups(survey)
  text = report.render_restored(survey, restorations, out.text())
  destination.save(out, restorations)
  text
}

fn complain(exit_code: u8, message: Str) -> u8 {
  io.report(exit_code, "powercut: {system.unquoted_line(message)}")
}

fn main() -> u8 {
  // It gives up without a survey only if the command line, the layout, the roster or OUT is at
  // fault.
  claim folders.survey_folder called
    or cli.read<Options> failed _
    or read_layout failed _
    or read_roster failed _
    or destination.check failed _

  // What's printed is the report of the folder's survey, and the exit code is that survey's
  // outcome.
  claim folders.survey_folder.calls.size <= 1
  claim folders.survey_folder returned _ or result == 2 or cli.read<Options> failed _
  claim if io.with_stdout failed _ or destination.save failed WriteFailed(_) {
    result == 3
  } else if destination.save failed _ {
    result == 2
  } else {
    every folders.survey_folder(_, _, _) returned survey {
      if survey.groups.size + survey.obstacles.size == 0 {
        result == 2
      } else {
        result == survey.outcome().exit_code
          and every cli.read<Options>(_, _, _, _, _) returned options {
            io.printed()
              == if options.restore is some(out) {
                report.render_restored(survey, restore_groups(survey), out.text())
              } else {
                report.render(survey)
              }
          }
      }
    }
  }

  // A survey that couldn't read something always exits with 3, unless OUT was refused.
  claim destination.save failed Unusable(_)
    or every folders.survey_folder(_, _, _) returned survey {
      if survey.obstacles.size > 0 or any group in survey.groups { group.obstacles.size > 0 } {
        result == 3
      }
    }

  options = cli.read<Options>("powercut") catch e { return cli.report(e) }
  survey = run(options) catch failure {
    return match failure {
      CouldNotStart(refusal) => complain(could_not_start, refusal.reason)
      Unusable(refusal) => complain(could_not_start, refusal.reason)
      io.Error(error) => complain(could_not_start, error.unquoted())
    }
  }

  text = if options.restore is some(out) {
    restore(survey, out) catch failure {
      return match failure {
        Unusable(refusal) => complain(could_not_start, refusal.reason)
        WriteFailed(error) => {
          complain(Outcome.incomplete.exit_code, "couldn't restore: {error.reason}")
        }
      }
    }
  } else {
    report.render(survey)
  }

  io.with_stdout(add => add(text)) catch error {
    return complain(Outcome.incomplete.exit_code, "the report is incomplete: {error.unquoted()}")
  }

  survey.outcome().exit_code
}
