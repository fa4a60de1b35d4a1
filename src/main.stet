// The command line, the input files and the exit codes.
import cli
import cores
import io
import system
import ./comparison_jobs
import ./depot { Depot, Piece }
import ./pieces
import ./plan { Decisions }
import ./planner
import ./records { BadRecords, Problem }
import ./report
import ./titles_file { Titles, read_titles }
import ./volume { Copies, Grade, Policy, Title }
import ./volumes_file { read_volumes }

// Finds the bound journal volumes that a depot can withdraw.
data Options { command: Command }

type Command =
  | plan(titles: cli.File, volumes: cli.File, PlanOptions)  // choose the volumes to withdraw
  | compare(titles: cli.File, volumes: cli.File)  // list the volumes that share issues, as CSV

data PlanOptions {
  copies: Copies,        // keep N sound copies of each issue
  sound: Grade = :good,  // the worst condition that counts as sound
  csv: Bool,             // print just the withdrawal list, as CSV
}

Options is cli.Cli { command as "COMMAND" }
PlanOptions is cli.Cli { copies as "-c --copies N", sound as "--sound" }

type Failure =
  | bad_records(file: Text, problems: List<Problem>)
  | read_failed(io.Error)
  | write_failed(io.Error)
  | mended(titles: List<Text>)

fn read_file<T: Owned>(file: cli.File, parse: fn(Str) -> T fails BadRecords | io.Error) -> T {
  parse(io.read_text(file.path())) catch failure {
    match failure {
      io.Error(e) => fail Failure.read_failed(e)
      BadRecords(e) => fail Failure.bad_records("{file}", e.problems)
    }
  }
}

fn load(titles_file: cli.File, volumes_file: cli.File) -> Depot {
  titles = read_file(titles_file, text => read_titles(text))
  volumes = read_in_place(volumes_file.path(), titles) else read_file(volumes_file, text => {
    pieces.read_all(:memory(text.bytes), text.size, titles) else read_volumes(text, titles)
  })

  Depot(take titles.journals, volumes)
}

// With less than this, starting threads would take longer than the work.
const small_file = 1 << 13

// Returns none if anything is wrong, or it's something like a pipe that can only be read once.
// Reading it whole then finds out which.
fn read_in_place(path: Path, titles: Titles) -> List<Piece>? {
  {
    if io.stat(path)?.kind != :file { return none }
    file = io.open(path)
    if file.size() < small_file { cores.at_most(1) }
    file.fail_if_changed(() => pieces.read_all(:file(file), file.size(), titles))
  } catch io.Error(_) {
    none
  }
}

fn run(command: Command, propose: pure fn(Title, Policy) -> Decisions) {
  match command {
    :plan(titles_file, volumes_file, options) => {
      policy = Policy { copies: options.copies, worst_sound_grade: options.sound }
      loaded = load(titles_file, volumes_file)
      mended = if options.csv {
        report.print_withdrawals(loaded, policy, propose)
      } else {
        report.print_plans(loaded, policy, propose)
      }

      if not mended.is_empty() { fail Failure.mended(mended.sorted()) }
    }
    :compare(titles_file, volumes_file) =>
      comparison_jobs.print_comparison(load(titles_file, volumes_file))
  } catch io.Error(e) {
    fail Failure.write_failed(e)
  }
}

fn complain(message: Str) { Log.line("runplan: {system.unquoted_line(message)}") }

fn main() -> u8 { run_with(planner.propose) }

// Tests pass a planner that makes mistakes.
fn run_with(propose: pure fn(Title, Policy) -> Decisions) -> u8 {
  options = cli.read<Options>("runplan") catch e { return cli.report(e) }
  run(options.command, propose) catch failure {
    match failure {
      :bad_records(file, problems) => {
        for problem in problems { complain("{file}:{problem.line}: {problem.message}") }
        return 1
      }
      :mended(titles) => {
        for name in titles {
          complain("{name}: a bug in the planner kept volumes that might have gone")
        }

        return 4
      }
      :read_failed(e) => return io.report(2, "runplan: {e}")
      // A reader such as `head` has all that it wants, so this ends quietly, as a C program would.
      :write_failed(e) if e.reason is :closed => return 141
      :write_failed(e) => return io.report(3, "runplan: the output is incomplete: {e}")
    }
  }

  0
}
