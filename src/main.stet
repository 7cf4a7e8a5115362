// transfer-check [--json] [--amend] REGISTRY CASES
import cli
import format { Flat }
import io
import json { Json }
import system
import ./amendments { Amendment, amend }
import ./registry { Records, Registry }
import ./report
import ./requests { Request }
import ./rulings { Case, Ruling, judge }

// Judges requests to move phone numbers, and the old carrier's objections to them.
data Options {
  registry: cli.File,     // a JSON file with the policy and the accounts
  cases: cli.FileOrDash,  // a JSON file with a list of cases, or - for standard input
  prints_json: Bool,      // print the rulings as JSON
  amends: Bool,           // propose an amended request with each ruling
}

Options is cli.Cli {
  registry as "REGISTRY", cases as "CASES", prints_json as "--json", amends as "--amend"
}

// In JSON, this is a ruling with one more field, which is left out if it's none.
data Answer is Json { ruling: Flat<Ruling>, amendment: Amendment? = none }

type Failure = bad_input(Text) | lost_output(Text)

// Unknown fields are refused, since a misspelled "blocks" would let a block be split.
fn read_json<T: Json + Owned>(path: Path?) -> T {
  json.decode_strict<T>(io.reader_or_stdin(path).read_all())
}

fn answer(loaded: Registry, case: Case, options: Options) -> Answer {
  Answer {
    ruling: Flat(judge(loaded, case)),
    amendment: if options.amends { amend(loaded, case.request) } else { none },
  }
}

fn Answer.describe(self, written: Request) -> Text {
  var text = report.describe(@ruling.value)
  if @amendment is some(amendment) { text += report.describe_amendment(amendment, written) }
  text
}

fn run(options: Options) {
  loaded = Registry(read_json<Records>(options.registry.path())) catch e {
    fail Failure.bad_input("registry: {e}")
  }

  cases = read_json<List<Case>>(options.cases.path()) catch e {
    fail Failure.bad_input("cases: {e}")
  }

  output = if options.prints_json {
    json.pretty(json.encode(cases.map(case => answer(loaded, case, options)))) + "\n"
  } else {
    cases.map(case => answer(loaded, case, options).describe(case.request)).join("\n")
  }

  io.with_stdout(print => print(output)) catch e {
    fail Failure.lost_output("the output is incomplete: {e}")
  }
}

fn report_error(exit_code: u8, message: Str) -> u8 {
  io.report(exit_code, "transfer-check: {system.unquoted_line(message)}")
}

fn main() -> u8 {
  options = cli.read<Options>("transfer-check") catch e { return cli.report(e) }
  run(options) catch failure {
    return match failure {
      :bad_input(message) => report_error(2, message)
      :lost_output(message) => report_error(3, message)
    }
  }

  0
}
