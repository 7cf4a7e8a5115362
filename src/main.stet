// transfer-check [--json] [--amend] REGISTRY CASES
import cli
import format { Flat }
import io
import json { Json }
import system
import ./amendments { Amendment, amend }
import ./registry { Records, Registry }
import ./report
import ./rulings { Case, Ruling, judge }

// Judges requests to move phone numbers, and the old carrier's objections to them.
data Options {
  registry: cli.File,     // a JSON file with the policy and the accounts
  cases: cli.FileOrDash,  // a JSON file with a list of cases, or - for standard input
  prints_json: Bool,      // print the rulings as JSON
  amends: Bool,           // propose an amended request with each ruling
}

Options is cli.Cli {
  registry as "REGISTRY", cases as "CASES", prints_json as "--json", amends as "--amend"
}

// In JSON, this is a ruling with one more field.
data AmendedRuling is Json { ruling: Flat<Ruling>, amendment: Amendment }

type Failure = bad_input(Text) | lost_output(Text)

// Unknown fields are refused, since a misspelled "blocks" would let a block be split.
fn read_json<T: Json + Owned>(path: Path?) -> T {
  json.decode_strict<T>(io.reader_or_stdin(path).read_all())
}

fn judge_and_amend(loaded: Registry, cases: [Case], as_json: Bool) -> Text {
  if as_json {
    amended = cases.map(case => AmendedRuling {
      ruling: Flat(judge(loaded, case)),
      amendment: amend(loaded, case.request),
    })

    return json.pretty(json.encode(amended)) + "\n"
  }

  texts = cases.map(case => {
    report.describe(judge(loaded, case))
      + report.describe_amendment(amend(loaded, case.request), case.request)
  })

  texts.join("\n")
}

fn run(options: Options) {
  loaded = Registry(read_json<Records>(options.registry.path())) catch e {
    fail Failure.bad_input("registry: {e}")
  }

  cases = read_json<List<Case>>(options.cases.path()) catch e {
    fail Failure.bad_input("cases: {e}")
  }

  output = if options.amends {
    judge_and_amend(loaded, cases, options.prints_json)
  } else {
    judged = cases.map(case => judge(loaded, case))

    // The input is freed before the output is built, which saves about a quarter of the memory.
    _ = take cases
    _ = take loaded

    if options.prints_json {
      json.pretty(json.encode(judged)) + "\n"
    } else {
      judged.map(ruling => report.describe(ruling)).join("\n")
    }
  }

  io.with_stdout(print => print(output)) catch e {
    fail Failure.lost_output("the output is incomplete: {e}")
  }
}

fn report_error(exit_code: u8, message: Str) -> u8 {
  io.report(exit_code, "transfer-check: {system.unquoted_line(message)}")
}

fn main() -> u8 {
  options = cli.read<Options>("transfer-check") catch e { return cli.report(e) }
  run(options) catch failure {
    return match failure {
      :bad_input(message) => report_error(2, message)
      :lost_output(message) => report_error(3, message)
    }
  }

  0
}
