// These tests run the real main on a simulated machine.
import server/scenarios { CommandResult, run_command, write_file }
import ./objections { Review }
import ./samples { example_registry, set }

const example_cases: [u8] = embed "../examples/cases.json"
const example_rulings: [u8] = embed "../examples/rulings.txt"
const example_amendments: [u8] = embed "../examples/amendments.txt"

fn with_tool(scene: fn()) {
  scenarios.run(main, autostart: false, () => {
    write_file("registry", example_registry)
    write_file("cases", example_cases)
    scene()
  })
}

// A list of one case, on the example's business account.
fn dental_case(fields: Text, objections: Text = "") -> Text {
  `[{"id":"1","objections":[`
    + objections
    + `],"request":{"carrier":"Oldtel","account":"B-1001",`
    + `"name":"Harbour Dental","postcode":"N1 9GU","date":"2027-02-01",`
    + fields
    + `}}]`
}

// A list of one case, on the example's home account, with one objection.
fn mobile_case(name: Text, reason: Text) -> Text {
  `[{"id":"1","objections":[{"reason":"`
    + reason
    + `"}],"request":{"carrier":"Oldtel","account":"H-2002","name":"`
    + name
    + `","date":"2027-02-01","numbers":["+447700900123"]}}]`
}

fn refusal(message: Text) -> CommandResult {
  CommandResult { exit_code: 2, stderr: "transfer-check: {message}\n" }
}

test "the example gets its rulings" with scenarios {
  with_tool(() => {
    expect run_command("registry cases") == CommandResult { stdout: example_rulings.utf8_lossy() }
  })
}

test "a ruling can be printed as JSON" with scenarios {
  input = dental_case(`"numbers":["+442079460050..+442079460051"]`, `{"reason":"no"}`)
  expected = `[{"id":"1","decision":{"may_move":["+442079460051"],"held":["+442079460050"],`
    + `"corrections":[{"ground":"strands_service","numbers":["+442079460050"],`
    + `"holds":["+442079460050"]}],"stranded":{"services":["lift alarm"],"numbers":[]}},`
    + `"reviews":[{"reason":"no","is_permitted":false,"upheld":[],`
    + `"unsupported":["+442079460050..+442079460051"]}]}]`
  with_tool(() => {
    expect run_command("--json registry -", input: input)
      == CommandResult { stdout: json.pretty(expected) + "\n" }
  })
}

test "following the corrections lets the numbers move" with scenarios {
  asked = `"numbers":["+442079460000","+442079460050"]`
  corrected = asked + `,"released_services":["lift alarm"],"new_main_number":"+442079460001"`
  with_tool(() => {
    expect run_command("registry -", input: dental_case(asked)).stdout
      .contains("Would leave without a main number: +442079460001..+442079460099\n")
    expect run_command("registry -", input: dental_case(corrected))
      == CommandResult { stdout: "Case \"1\"\n  May move: +442079460000, +442079460050\n" }
  })
}

test "cases with one id are each judged, in their order" with scenarios {
  input = example_cases.replace(`"mobile"`, `"dental"`).utf8_lossy()
  expected = example_rulings.replace(`"mobile"`, `"dental"`).utf8_lossy()
  with_tool(() => {
    expect run_command("registry -", input: input) == CommandResult { stdout: expected }
  })
}

test "the example gets its amendments, each after its ruling" with scenarios {
  with_tool(() => {
    expect run_command("--amend registry cases")
      == CommandResult { stdout: example_amendments.utf8_lossy() }
  })
}

test "in JSON, a ruling gains an amendment with every field, even if it has no request"
    with scenarios {
  input = dental_case(`"numbers":["+442079460050"]`)
  expected = `[{"id":"1","decision":{"may_move":[],"held":["+442079460050"],`
    + `"corrections":[{"ground":"strands_service","numbers":["+442079460050"],`
    + `"holds":["+442079460050"]}],"stranded":{"services":["lift alarm"],"numbers":[]}},`
    + `"reviews":[],"amendment":{"request":null,"added":[],`
    + `"left_out":[{"ground":"strands_service","numbers":["+442079460050"]}],`
    + `"to_release":["lift alarm"],"would_strand":[],"still_needed":[]}}]`
  with_tool(() => {
    expect run_command("--json --amend registry -", input: input)
      == CommandResult { stdout: json.pretty(expected) + "\n" }
  })
}

test "the amended request can be put in a case as it is, and then needs no amendment"
    with scenarios {
  with_tool(() => {
    for (asked, moving) in [
      (`"+442079460000..+442079460001"`, "+442079460000..+442079460002"),
      (`"+442079460099","+442079460015"`, "+442079460010..+442079460019"),
    ] {
      input = dental_case(`"numbers":[` + asked + "]", `{"reason":"splits_group"}`)
      printed = json.parse(run_command("--json --amend registry -", input: input).stdout)
      amended = printed.root().item(0).at("amendment").at("request").json()
      expect run_command(
        "--amend registry -",
        input: `[{"id":"2","request":` + amended + "}]",
      ).stdout.lines()
        == [
          `Case "2"`,
          "  May move: {moving}",
          "  No amendment is needed: the request can go through as it's written",
        ]
    }
  })
}

test "taking out the excepted numbers doesn't count as an amendment" with scenarios {
  input = dental_case(`"numbers":["+442079460030..+442079460060"],"except":["+442079460050"]`)
  with_tool(() => {
    expect run_command("--amend registry -", input: input).stdout.lines() == [
      `Case "1"`,
      "  May move: +442079460030..+442079460049, +442079460051..+442079460060",
      "  No amendment is needed: the request can go through as it's written",
    ]
  })
}

test "two cases may both move the same numbers, and a mistyped exception excepts nothing"
    with scenarios {
  asked = `"numbers":["+442079460030..+442079460045"]`
  first = dental_case(asked).trim_suffix("]")
  second = dental_case(asked + `,"except":["+44207946040"]`).trim_prefix("[")
  answer = "Case \"1\"\n  May move: +442079460030..+442079460045\n"
    + "  No amendment is needed: the request can go through as it's written\n"
  with_tool(() => {
    expect run_command("--amend registry -", input: "{first},{second}")
      == CommandResult { stdout: "{answer}\n{answer}" }
  })
}

test "an empty list of cases gets no rulings" with scenarios {
  with_tool(() => {
    for command in ["registry -", "--amend registry -"] {
      expect run_command(command, input: "[]") == CommandResult {}
      expect run_command("--json {command}", input: "[]") == CommandResult { stdout: "[]\n" }
    }
  })
}

test "in JSON, an amended request has its `except` in order, or an empty list" with scenarios {
  asked = `"numbers":["+442079460020..+442079460024","+442079460030..+442079460039"]`
  except = `,"except":["+442079460200","+442079460035..+442079460045","+442079460038"]`
  with_tool(() => {
    for (fields, numbers, carried) in [
      (
        asked + except,
        `["+442079460020..+442079460034"]`,
        `["+442079460035..+442079460045","+442079460200"]`,
      ),
      (asked, `["+442079460020..+442079460039"]`, "[]"),
    ] {
      printed =
        json.parse(run_command("--json --amend registry -", input: dental_case(fields)).stdout)
      amended = printed.root().item(0).at("amendment").at("request")
      expect amended.at("numbers").json() == numbers and amended.at("except").json() == carried
    }
  })
}

const held_for_name = """
  Case "1"
    Held: +447700900123
    Correction: name_mismatch holds +447700900123
      Give the account holder's name: +447700900123

  """

test "a true refusal is upheld however it's cased, spaced or punctuated" with scenarios {
  with_tool(() => {
    for reason in ["Name mismatch", "NAME-MISMATCH", " name mismatch."] {
      input = mobile_case("John Smith", reason)
      expect run_command("registry -", input: input).stdout
        == held_for_name + "  Objection \"{reason}\"\n    Upheld: +447700900123\n"

      printed = run_command("--json registry -", input: input).stdout
      expect json.decode<List<Ruling>>(printed)[0].reviews == [
        Review { reason, is_permitted: true, upheld: set("+447700900123"), unsupported: set("") },
      ]
    }
  })
}

test "a typo or another wording names no ground" with scenarios {
  with_tool(() => {
    for reason in ["Name mismatched", "Wrong name", "", "-"] {
      expect run_command("registry -", input: mobile_case("John Smith", reason)).stdout
        == held_for_name
          + "  Objection \"{reason}\"\n"
          + "    Unsupported, as it isn't a permitted ground: +447700900123\n"
    }
  })
}

test "a respelled ground still has to be true, and permitted" with scenarios {
  with_tool(() => {
    for (reason, why) in [
      ("Name mismatch", " by the records"),
      ("Unpaid Balance", ", as it isn't a permitted ground"),
    ] {
      expect run_command("registry -", input: mobile_case("Zoë O'Neil", reason)).stdout
        == "Case \"1\"\n  May move: +447700900123\n"
          + "  Objection \"{reason}\"\n    Unsupported{why}: +447700900123\n"
    }
  })
}

test "a policy has to give a ground's exact name" with scenarios {
  with_tool(() => {
    for spelling in ["Name mismatch", "NAME_MISMATCH", "name-mismatch"] {
      write_file("registry", example_registry.replace("name_mismatch", spelling))
      run = run_command("registry cases")
      expect run.exit_code == 2 and run.stderr.contains("policy.permitted_grounds[1]")
    }
  })
}

test "a carrier's reason can't forge a line of the ruling" with scenarios {
  input = dental_case(`"numbers":["+442079460060"]`, `{"reason":"x\n  Held: +442079460060"}`)
  with_tool(() => {
    lines = run_command("registry -", input: input).stdout.lines()
    expect lines.size == 4 and lines[2] == `  Objection "x\n  Held: +442079460060"`
  })
}

test "nor can it with Unicode's line breaks, or steer the terminal" with scenarios {
  reason = `"x\u2028  Held: +442079460060\u0085\u009b2J\u202e"`
  input = dental_case(`"numbers":["+442079460060"]`, `{"reason":` + reason + `}`)
  with_tool(() => {
    expect run_command("registry -", input: input).stdout.lines()[2] == "  Objection {reason}"
  })
}

test "bad cases are refused, with the place and the reason" with scenarios {
  with_tool(() => {
    expect run_command("registry x") == refusal(`cases: "x": no such file or folder`)
    expect run_command("registry -", input: dental_case(`"numbers":[]`))
      == refusal(`cases: "[0].request.numbers": must list a number`)
    expect run_command("registry -", input: dental_case(`"numbers":["+44..+4420"]`)) == refusal(
      `cases: "[0].request.numbers[0]": must be a number, as in +4412345, `
        + "or a range of one length, as in +4412300..+4412399"
    )
  })
}

test "a request that excepts all of its numbers, or something that's no number, is refused"
    with scenarios {
  start = `"numbers":["+442079460030..+442079460031"],"except":`
  with_tool(() => {
    expect run_command("registry -", input: dental_case(start + `["+442079460030..+442079460039"]`))
      == refusal(`cases: "[0].request": excepts all of its numbers, so none is requested`)
    expect run_command("registry -", input: dental_case(start + `["fax"]`)) == refusal(
      `cases: "[0].request.except[0]": must be a number, as in +4412345, `
        + "or a range of one length, as in +4412300..+4412399"
    )
  })
}

test "an empty list of excepted numbers is the same as none" with scenarios {
  input = example_cases.utf8_lossy().replace(`"date":`, `"except": [], "date":`)
  expect input.count(`"except"`) == 2
  with_tool(() => {
    expect run_command("registry -", input: input)
      == CommandResult { stdout: example_rulings.utf8_lossy() }
    expect run_command("--amend registry -", input: input)
      == CommandResult { stdout: example_amendments.utf8_lossy() }
  })
}

test "a registry with a misspelled field or a contradiction is refused" with scenarios {
  with_tool(() => {
    write_file("registry", example_registry.replace(`"blocks"`, `"block"`))
    expect run_command("registry cases")
      == refusal(`registry: "accounts[0]": line 22: block isn't allowed here. Did you mean blocks?`)

    write_file("registry", example_registry.replace("+447700900123", "+442079460007"))
    expect run_command("registry cases") == refusal("registry: +442079460007 is on two accounts")
  })
}
