// The command line. This is the only module that reads or writes anything.
import cli
import io
import system
import ./chain { Schedule }
import ./findings { Findings }
import ./refusal { Refusal }
import ./replay
import ./report
import ./sheet
import ./site { Site }
import ./survey { Plan, Survey }
import ./warnings

// Narrows an excavation's radiocarbon dates by which layer lies over which.
data Options {
  discard: chain.Discard = 500,  // sets of dates that each chain discards at its start
  keep: chain.Keep = 1000,       // sets of dates that each chain then keeps
  sweeps: chain.Sweeps = 40,     // tries at moving each date, from one set to the next
  command: Command,
}

type Command =
  // date the phases, their gaps and the samples, in a report or a --table
  | date(file: cli.FileOrDash, DateOptions)
  | replay(file: cli.FileOrDash, seed: u64)  // print the sets of dates that one chain keeps

data DateOptions {
  chains: survey.ChainCount = 128,  // how many chains to run
  seed: u32 = 1,                    // the chains' seeds count up from this many million
  is_table: Bool,                   // print the ranges as one table, for a spreadsheet
}

DateOptions is cli.Cli { is_table as "--table" }
Options is cli.Cli { command as "COMMAND" }

fn read_site(file: cli.FileOrDash) -> Site {
  bytes = io.reader_or_stdin(file.path()).read_all()
  site.parse(bytes.utf8() else fail Refusal.not_utf8)
}

fn print_report(dug: Site, tallies: Survey, plan: Plan) {
  claim if succeeds { io.printed() == report.text(Findings.of(dug, tallies), plan) }

  // A phase whose chains disagree never gets past the diggers.
  claim if succeeds {
    io.printed() is some(out) and every at, phase in dug.phases {
      findings.is_phase_agreed(dug, tallies, at) or warnings.warns_of(out, phase.name)
    }
  }

  text = report.text(Findings.of(dug, tallies), plan)
  io.with_stdout(add => add(text))
}

// The warnings go first, so that a reader that stops early can't lose them.
fn print_table(dug: Site, tallies: Survey) {
  claim if succeeds { io.printed() == sheet.text(Findings.of(dug, tallies)) }

  // It neither succeeds nor prints any of the table, unless all of the warnings were written.
  claim if warnings.for_table(Findings.of(dug, tallies)) is some(warning) {
    (any Stderr.write(notice) returned :done { notice == "{warning}\n" })
      or fails and io.printed() == ""
  }

  // With nothing to warn of, it doesn't need standard error.
  claim if warnings.for_table(Findings.of(dug, tallies)) is none { Stderr.write never called }

  // Even if the table can't be written, no unsettled phase or disagreeing sample goes unnamed.
  claim every at, phase in dug.phases {
    findings.is_phase_agreed(dug, tallies, at)
      or any Stderr.write(notice) returned _ { warnings.warns_of(notice, phase.name) }
  }

  claim every sample in Findings.of(dug, tallies).samples {
    sample.misfit is none
      or any Stderr.write(notice) returned _ { warnings.names_if_misfit(notice, sample) }
  }

  found = Findings.of(dug, tallies)
  if warnings.for_table(found) is some(warning) and Stderr.write("{warning}\n") is :failed(reason) {
    fail io.Error { path: "standard error", reason }
  }

  text = sheet.text(found)
  io.with_stdout(add => add(text))
}

fn run(options: Options) {
  schedule = Schedule { discard: options.discard, keep: options.keep, sweeps: options.sweeps }
  match options.command {
    :date(file, date) => {
      dug = read_site(file)
      plan = Plan { seed: date.seed, chains: date.chains, schedule }
      tallies = survey.run(dug, plan)
      if date.is_table { print_table(dug, tallies) } else { print_report(dug, tallies, plan) }
    }
    :replay(file, seed) => {
      dug = read_site(file)
      io.with_stdout(add => replay.write(dug, schedule, seed, add))
    }
  }
}

fn main() -> u8 {
  claim if print_table failed _ { result == 2 }

  options = cli.read<Options>("strata") catch e { return cli.report(e) }
  run(options) catch e {
    return match e {
      Refusal(refusal) => io.report(1, "strata: {system.unquoted_line(refusal.message())}")
      io.Error(error) => io.report(2, "strata: {error}")
    }
  }

  0
}
