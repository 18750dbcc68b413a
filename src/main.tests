// These tests run the real main on a simulated machine.
import tasks
import server/scenarios { CommandResult, run_command, start_command }
import ./catalog { AddOn, Car, Catalog }
import ./model { Model }
import ./samples

const example: [u8] = embed "../examples/street.json"
const example_report: [u8] = embed "../examples/street.txt"

fn with_tool(scene: fn()) {
  scenarios.run(main, autostart: false, files: [("street.json", example.utf8_lossy())], scene)
}

fn example_with(from: Str, to: Str) -> Text { example.utf8_lossy().replace(from, to) }

fn refusal(exit_code: u8, message: Str) -> CommandResult {
  CommandResult { exit_code, stderr: "fair-shares: {message}\n" }
}

test "the example's report, from a file or from standard input" with scenarios {
  with_tool(() => {
    expected = CommandResult { stdout: example_report.utf8_lossy() }
    expect run_command("street.json") == expected
    expect run_command("", input: example.utf8_lossy()) == expected
  })
}

test "--subgroups adds every subgroup's package, the smallest groups first" with scenarios {
  with_tool(() => {
    output = run_command("--subgroups street.json").stdout
    added = output.strip_prefix(example_report.utf8_lossy()) else panic("the report comes first")
    lines = added.lines()
    expect lines.size == 2 + 2 * 15
    expect lines[8] == "  Dev would pay 3,580.00:"
    expect lines[9] == "    hatchback 1,800.00 + standard insurance 700.00 + 9,000 miles 1,080.00"
    expect lines[30] == "  Ann, Ben, Cleo and Dev would pay 11,030.20:"
  })
}

// Returns the exit code.
fn expect_the_models_answer(input: Street) -> Int {
  expected = Model(input)
  answer = run_command("--subgroups", input: samples.file_for(input))
  if expected.refusal() is some(message) {
    expect answer == refusal(1, ([message] + expected.unneeded_section()).join("\n"))
  } else {
    lines = expected.report() + expected.subgroups_section()
    expect answer == CommandResult { stdout: lines.join("\n") + "\n" }
  }

  answer.exit_code
}

test "a drawn street's file gets the model's report, or its refusal" with scenarios {
  with_tool(() => {
    codes = List.filled_by(60, seed => expect_the_models_answer(samples.busy_street(seed)))
    expect codes.has(0) and codes.has(1)
  })
}

// Four neighbors with identical needs, any two of whom could be insured for five cents.
fn four_alike(price_for_all: Str) -> Text {
  neighbors = ["A", "B", "C", "D"].map(name => `{"miles": 1, "name": "` + name + `"}`).join(",")
  pair = `{"name": "pair", "price": 0.05, "max_miles": 2}`
  all = `{"name": "all", "price": ` + price_for_all + "}"
  car = `{"name": "car", "seats": 4, "price": 0}`
  `{` + "\"neighbors\": [{neighbors}], \"cars\": [{car}], \"insurance\": [{pair}, {all}]" + `}`
}

fn who_would_pay_less(input: Str) -> List<Text> {
  output = run_command("", input: input).stdout
  (_, section) = output.cut_text("WHO WOULD PAY LESS ALONE\n")
  (section else panic("the report has that section")).lines().map(line => "{line.trim()}")
}

test "the report says so when nobody would pay less alone" with scenarios {
  with_tool(() => {
    expect who_would_pay_less(four_alike("0.08"))
      == ["Nobody. No subgroup has a package that costs less than its bills."]
  })
}

test "a saving that only comes from leftover cents is marked" with scenarios {
  with_tool(() => {
    expect who_would_pay_less(four_alike("0.10")) == [
      "A and B would pay 0.05 instead of 0.06, and save 0.01, only because of leftover cents:",
      "car 0.00 + pair insurance 0.05 + 2 miles 0.00",
    ]
  })
}

test "needs that no package meets are traced to the neighbors who have them" with scenarios {
  with_tool(() => {
    expect run_command("", input: example_with(`"risk": 2`, `"risk": 3`))
      == refusal(1, "no package meets the needs of Cleo: 1,510 miles, risk level 3")
    expect run_command("", input: example_with(`["minivan"]`, `["hatchback"]`))
      == refusal(1, "no package meets the needs of Ann and Ben: 5,020 miles, 7 seats, tow bar")
  })
}

fn nobody_needs(features: [Str]) -> Text {
  "FEATURES THAT NOBODY NEEDS\n  {features.join("\n  ")}\n"
    + "  If one of these is meant to meet a need, give both the same name and run this again.\n"
}

fn example_with_built_in(features: Str) -> Text {
  example_with(`0.155, "features": ["tow bar"]`, `0.155, "features": ` + features)
}

test "a slip in a feature is pointed out, after the report for a car without it" with scenarios {
  with_tool(() => {
    without = run_command("", input: example_with_built_in("[]")).stdout
    expect without.contains("Ann        3,017.87") and without.contains("Ben        2,934.67")
    for slip in ["tow bra", "tow bars", "tow_bar", "t\u{43e}w bar"] {
      expect run_command("", input: example_with_built_in("[\"{slip}\"]")) == CommandResult {
        stdout: without + "\n" + nobody_needs(["\"{slip}\": built into estate"]),
      }
    }
  })
}

// The add-ons come first in this file. The coupe suits nobody, and the rack fits no car.
const many_extras: [u8] = embed "../examples/extras.json"
const many_extras_report: [u8] = embed "../examples/extras.txt"

test "each feature that nobody needs has one line, before the list of subgroups" with scenarios {
  with_tool(() => {
    expect run_command("--subgroups", input: many_extras.utf8_lossy())
      == CommandResult { stdout: many_extras_report.utf8_lossy() }
  })
}

test "a feature that's pointed out has codes for what's hard to spot" with scenarios {
  with_tool(() => {
    answer = run_command("", input: example_with_built_in(`["t\u043ew bar", "sun\u00a0roof"]`))
    expect answer.stdout.ends_with(nobody_needs([
      "\"t\u{43e}w bar\": built into estate",
      `"sun<U+00A0>roof": built into estate`,
    ]))
  })
}

test "when no package suits everyone, a slip is pointed out below the message" with scenarios {
  with_tool(() => {
    message = "no package meets the needs of Ann and Ben: 5,020 miles, 7 seats, tow bar"
    stderr = "fair-shares: {message}\n" + nobody_needs([`"towhitch": sold as an add-on`])
    input = example_with(`"name": "tow bar"`, `"name": "towhitch"`)
    expect run_command("", input: input) == CommandResult { exit_code: 1, stderr }
  })
}

// Gives every car a sunroof, which is also sold for nothing.
fn with_sunroofs(input: Street) -> Street {
  cars = input.catalog.cars.map(car => Car { ..car, features: car.features + ["sunroof"] })
  add_ons = input.catalog.add_ons + [AddOn { name: "sunroof", price: 0 }]
  Street { ..input, catalog: Catalog(cars, add_ons, input.catalog.bands) }
}

fn without_unneeded_section(output: Str) -> Text {
  (above, some(rest)) = output.cut_text("FEATURES THAT NOBODY NEEDS\n") else return output
  (_, some(below)) = rest.cut_text("run this again.\n") else panic("the section has an end")
  "{above.trim_end()}\n{below}"
}

test "a feature that's pointed out changes no package, bill or exit code" with scenarios {
  with_tool(() => {
    for seed in 0..60 {
      input = samples.busy_street(seed)
      was = run_command("--subgroups", input: samples.file_for(input))
      now = run_command("--subgroups", input: samples.file_for(with_sunroofs(input)))
      expect now.exit_code == was.exit_code
      expect without_unneeded_section(now.stdout) == without_unneeded_section(was.stdout)
      expect without_unneeded_section(now.stderr) == without_unneeded_section(was.stderr)

      line = `"sunroof": built into coupe, estate and van; sold as an add-on`
      expect (now.stdout + now.stderr).count(line) == 1
    }
  })
}

test "a file that's refused has no feature pointed out" with scenarios {
  with_tool(() => {
    expect run_command("", input: example_with_built_in(`["towbar", "sunroof"]`))
      == refusal(2, `"tow bar" is also spelled "towbar", so choose one spelling`)
  })
}

test "input that's missing or wrong exits with 2" with scenarios {
  with_tool(() => {
    expect run_command("x") == refusal(2, `"x": no such file or folder`)
    expect run_command("", input: example_with("Ben", "Ann"))
      == refusal(2, `two neighbors are named "Ann"`)
  })
}

test "a mistake in the command exits with 2" with scenarios {
  with_tool(() => {
    expect run_command("--all street.json") == refusal(2, "unknown option --all (see --help)")
    expect run_command("street.json street.json")
      == refusal(2, "too many arguments for [FILE]: expected at most 1 (see --help)")
  })
}

// Changes one byte of the example, or truncates it there.
test "damaged input is refused or reported on, and never hangs" (position: u16, new_byte: u8?) {
  var input = copy example
  index = Int(position) % input.size
  if new_byte is some(byte) { input[index] = byte } else { input.truncate(index) }
  _ = tasks.isolated(limits: tasks.Limits { cpu: :total(1s), memory: 1 << 28 }, () => {
    damaged = street.parse(input) catch _ { return }
    shared = split.split(damaged) catch _ { return }
    report.write(damaged, shared, _ => {})
  })
}

test "a reader that goes away ends the tool with 141" with scenarios {
  with_tool(() => {
    process = start_command("street.json")
    process.close_output()
    expect process.wait_for_exit(1m) == 141
  })
}
