// The section on features that nobody needs, in a report and below a refusal.
import server/scenarios { CommandResult }
import ../catalog { AddOn, Car, Catalog }
import ../inputs { example, example_with_built_in }
import ../main { nobody_needs, refusal, run, with_tool }
import ../samples
import ../street { Street }

// Gives every car a sunroof, which is also sold for nothing.
fn with_sunroofs(input: Street) -> Street {
  cars = input.catalog.cars.map(car => Car { ..car, features: car.features + ["sunroof"] })
  add_ons = input.catalog.add_ons + [AddOn { name: "sunroof", price: 0 }]
  Street { ..input, catalog: Catalog(cars, add_ons, input.catalog.bands) }
}

fn without_unneeded_section(output: Str) -> Text {
  (above, some(rest)) = output.cut_text("FEATURES THAT NOBODY NEEDS\n") else return output
  (_, some(below)) = rest.cut_text("run this again.\n") else panic("the section has an end")
  "{above.trim_end()}\n{below}"
}

test "a slip in a feature is pointed out, after the report for a car without it" with scenarios {
  with_tool(() => {
    without = run("", example_with_built_in("[]")).stdout
    expect without.contains("Ann        3,017.87") and without.contains("Ben        2,934.67")
    for slip in ["tow bra", "tow bars", "tow_bar", "t\u{43e}w bar"] {
      expect run("", example_with_built_in("[\"{slip}\"]")) == CommandResult {
        stdout: without + "\n" + nobody_needs(["\"{slip}\": built into estate"]),
      }
    }
  })
}

test "each feature that nobody needs has one line, before the list of subgroups" with scenarios {
  with_tool(() => {
    expect run("--subgroups", inputs.extras) == CommandResult { stdout: inputs.extras_report }
  })
}

test "a feature that's pointed out has codes for what's hard to spot" with scenarios {
  with_tool(() => {
    answer = run("", example_with_built_in(`["t\u043ew bar", "sun\u00a0roof"]`))
    expect answer.stdout.ends_with(nobody_needs([
      "\"t\u{43e}w bar\": built into estate",
      `"sun<U+00A0>roof": built into estate`,
    ]))
  })
}

test "when no package suits everyone, a slip is pointed out below the message" with scenarios {
  with_tool(() => {
    message = "no package meets the needs of Ann and Ben: 5,020 miles, 7 seats, tow bar"
    stderr = "fair-shares: {message}\n" + nobody_needs([`"towhitch": sold as an add-on`])
    input = example.replacing(`"name": "tow bar"`, `"name": "towhitch"`)
    expect run("", input) == CommandResult { exit_code: 1, stderr }
  })
}

test "a feature that's pointed out changes no package, bill or exit code" with scenarios {
  with_tool(() => {
    for seed in 0..60 {
      input = samples.busy_street(seed)
      was = run("--subgroups", samples.file_for(input))
      now = run("--subgroups", samples.file_for(with_sunroofs(input)))
      expect now.exit_code == was.exit_code
      expect without_unneeded_section(now.stdout) == without_unneeded_section(was.stdout)
      expect without_unneeded_section(now.stderr) == without_unneeded_section(was.stderr)

      line = `"sunroof": built into coupe, estate and van; sold as an add-on`
      expect (now.stdout + now.stderr).count(line) == 1
    }
  })
}

test "a file that's refused has no feature pointed out" with scenarios {
  with_tool(() => {
    expect run("", example_with_built_in(`["towbar", "sunroof"]`))
      == refusal(2, `"tow bar" is also spelled "towbar", so choose one spelling`)
  })
}
