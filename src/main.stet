// recheck [FILE]
//
// Solves each rank-sum exercise in the file exactly.
import cli
import io
import system
import ./exact
import ./exercises { Exercise }
import ./ranks { Ranking }
import ./report

// Rechecks rank-sum exercises by exact counting. FILE is a CSV file with the columns name, first,
// second, alternative and alpha. Without it, standard input is read.
data Options { file: cli.File? }

Options is cli.Cli { file as "FILE" }

data Failure { exit_code: u8, message: Text }

fn read_exercises(file: cli.File?) -> List<Exercise> {
  input = io.reader_or_stdin(file?.path()).read_all() catch e {
    fail Failure { exit_code: 2, message: "{e}" }
  }

  exercises.read(input) catch mistake { fail Failure { exit_code: 1, message: mistake.message } }
}

fn print(text: Str) {
  io.write_stdout(text) catch e {
    fail Failure { exit_code: 3, message: "the output is incomplete: {e}" }
  }
}

fn run(options: Options) {
  for exercise in read_exercises(options.file) {
    ranking = Ranking.shared(exercise.first, exercise.second)
    answer = exact.answer(ranking, exercise.alternative, exercise.alpha)
    print("{report.describe(exercise, answer)}\n")
  }
}

fn main() -> u8 {
  options = cli.read<Options>("recheck") catch e { return cli.report(e) }
  run(options) catch failure {
    return io.report(failure.exit_code, "recheck: {system.unquoted_line(failure.message)}")
  }

  0
}
