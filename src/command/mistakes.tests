// Mistakes in the command or its file.
import tasks
import server/scenarios { run_command }
import ../inputs { Input, example, year }
import ../main { refusal, run, with_tool }
import ../pricing
import ../reading/street_file
import ../report

test "a need that's listed twice is refused, with or without --settle" with scenarios {
  with_tool(() => {
    input = inputs.example_where_dev_needs(`["child seat", "tow bar", "child seat"]`)
    message =
      `Dev needs "child seat" twice, so list it once, or give the second one a name of its own`
    for command in ["", "--settle"] { expect run(command, input) == refusal(2, message) }
  })
}

test "a wrong receipt is refused with or without --settle" with scenarios {
  with_tool(() => {
    for command in ["", "--settle"] {
      expect run(command, year.replacing(`["Ben"]`, `["Benn"]`))
        == refusal(2, `"receipts[3].among" ("parking fine"): "Benn" isn't a neighbor's name`)
    }
  })
}

test "a name that only seems to be listed is refused with the one that is" with scenarios {
  with_tool(() => {
    place = `"receipts[0].paid_by" ("lease and insurance"): `
    expect run("--settle", year.replacing(`"name": "Ann"`, `"name": "Ann "`))
      == refusal(2, place + `"Ann" isn't a neighbor's name. Did you mean "Ann "?`)

    unlisted = `"tow bar" is for the car "minivan", which isn't listed`
    expect run("", example.replacing(`"name": "minivan"`, `"name": "minivan\u200b"`))
      == refusal(2, unlisted + `. Did you mean "minivan<U+200B>"?`)
  })
}

test "input that's missing or wrong exits with 2" with scenarios {
  with_tool(() => {
    expect run_command("x") == refusal(2, `"x": no such file or folder`)
    expect run("", example.replacing("Ben", "Ann")) == refusal(2, `two neighbors are named "Ann"`)
  })
}

test "21 neighbors are refused" with scenarios {
  input = Input([
    ("neighbors", List.filled_by(21, at => `{"miles": 100, "name": "` + "N{at + 1}" + `"}`)),
    ("cars", [`{"name": "gift", "seats": 5, "price": 0}`]),
    ("insurance", [`{"name": "standard", "price": 400}`]),
  ])

  with_tool(() => {
    expect run("", input) == refusal(2, `"neighbors": must list 1 to 20 neighbors`)
  })
}

test "a mistake in the command exits with 2" with scenarios {
  with_tool(() => {
    expect run_command("--all street.json") == refusal(2, "unknown option --all (see --help)")
    expect run_command("street.json street.json")
      == refusal(2, "too many arguments for [FILE]: expected at most 1 (see --help)")
  })
}

// Changes one byte of the example, or truncates it there.
test "damaged input is refused or reported on, and never hangs" (position: u16, new_byte: u8?) {
  var input = copy example.text.bytes
  index = Int(position) % input.size
  if new_byte is some(byte) { input[index] = byte } else { input.truncate(index) }
  _ = tasks.isolated(limits: tasks.Limits { cpu: :total(1s), memory: 1 << 28 }, () => {
    damaged = street_file.parse(input) catch _ { return }
    allocation = pricing.allocate(damaged) catch _ { return }
    report.write(damaged, allocation, _ => {})
  })
}
