// recheck [--worked [--as-written]] [--changed] [FILE]
//
// Solves each rank-sum exercise in the file exactly, and compares that with its old answer key,
// or writes a worked key to replace it.
import cli
import glue
import io
import system
import tasks
import ./exercise_file
import ./exercises { Exercise }
import ./generator
import ./old_key
import ./recheck { Recheck }
import ./report
import ./worked_text { ValueStyle }

// Rechecks rank-sum exercises by exact counting. FILE is a CSV file with the columns name, first,
// second, alternative and alpha. Without it, standard input is read.
data Options {
  file: cli.File?,
  worked: Bool,      // print a worked key for each exercise instead of the report
  changed: Bool,     // leave out the exercises whose conclusion stands
  as_written: Bool,  // with --worked, show each value as it was typed
} where worked or not as_written, "--as-written needs --worked"

Options is cli.Cli { file as "FILE" }

data Failure { exit_code: u8, message: Text }

// **An exercise is only described by its own recheck.**
claim before report.describe(exercise, checked) {
  last Recheck.of_exercise(exercise) returned latest and identical(latest, checked)
}

// **Once the generator has gone wrong, nothing more is reported.**
claim before io.write_stdout(_) { Recheck.of_exercise never failed }

fn read_exercises(file: cli.File?) -> List<Exercise> {
  input = io.reader_or_stdin(file?.path()).read_all() catch e {
    fail Failure { exit_code: 2, message: "{e}" }
  }

  exercise_file.read(input) catch mistake {
    fail Failure { exit_code: 1, message: mistake.message }
  }
}

fn print(text: Str) {
  io.write_stdout(text) catch e {
    fail Failure { exit_code: 3, message: "the output is incomplete: {e}" }
  }
}

fn check_exercise(exercise: Exercise) -> Recheck {
  Recheck.of_exercise(exercise) catch e {
    problem = match e {
      glue.LibraryError(error) => "failed: {error.message}"
      tasks.StopReport(_) => "crashed, or gave an answer of the wrong type"
      old_key.WrongTotal(total) => "gave the rank total {total.given}, and not {total.expected}"
      generator.WrongPValue(p) => "gave the p-value {p.given}, which isn't from 0 to 1"
    }

    fail Failure { exit_code: 3, message: "{exercise.row.name}: the old generator {problem}" }
  }
}

fn print_report(all: [Exercise], is_changed_only: Bool) {
  var changed_names = List<Text>()
  for exercise in all {
    checked = check_exercise(exercise)
    if is_changed_only and checked.change is none { continue }
    print("{report.describe(exercise, checked)}\n")
    if checked.change is not none { changed_names.push(exercise.row.name) }
  }

  print(report.summary(changed_names, all.size))
}

fn print_worked_keys(all: [Exercise], is_changed_only: Bool, style: ValueStyle) {
  var separator = ""
  for exercise in all {
    if is_changed_only and check_exercise(exercise).change is none { continue }
    print("{separator}{worked_text.describe(exercise, style)}")
    separator = "\n"
  }
}

fn run(options: Options) {
  // The report has no way round the claim above about `io.write_stdout`.
  claim never uses Console except [io.write_stdout]

  // **--worked alone never asks the generator.**
  claim if options.worked and not options.changed {
    generator.Generator.answer never called and generator.Generator.bell_curve never called
  }

  // **Values are shown as written exactly when the option is given.**
  claim before worked_text.describe(_, style) { (style == :as_written) == options.as_written }

  all = read_exercises(options.file)
  if options.worked {
    print_worked_keys(all, options.changed, if options.as_written { :as_written } else { :plain })
  } else {
    print_report(all, options.changed)
  }
}

fn main() -> u8 {
  options = cli.read<Options>("recheck") catch e { return cli.report(e) }
  run(options) catch failure {
    return io.report(failure.exit_code, "recheck: {system.unquoted_line(failure.message)}")
  }

  0
}
