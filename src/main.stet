// fair-shares [--settle] [--subgroups] [FILE]
//
// Exits with 1 if no package suits the neighbors, 2 for a mistake in the command or its input or
// for refunds that would make a final bill negative, and 3 if output was lost. A closed pipe ends
// it with 141.
import cli
import io
import system
import ./pricing { NoPackage }
import ./reading/mistakes { Mistake }
import ./reading/street_file
import ./refusals { Refusal }
import ./report
import ./settlement { NegativeBill, UncoveredMiles }
import ./street { Street }

// Splits a shared car's costs by what each neighbor adds, averaged over every order of joining.
data Options {
  file: cli.File?,  // JSON that lists the neighbors, cars, add-ons and insurance (default: stdin)
  settle: Bool,     // also share out the receipts at the miles driven, and say who pays whom
  subgroups: Bool,  // also list the cheapest package for every subgroup
}

Options is cli.Cli { file as "FILE" }

fn read_street(file: cli.File?) -> Street {
  reader = io.reader_or_stdin(file?.path())
  source = reader.read_all()
  street_file.parse(source)
}

fn print_report(street: Street, options: Options) {
  allocation = pricing.allocate(street)
  settled = if options.settle { settlement.settle(street) } else { none }
  io.with_stdout(add => {
    report.write(street, allocation, settled, options.subgroups, line => add("{line}\n"))
  })
}

// Prints the refusal on standard error, with any control characters escaped.
fn refuse(refusal: Refusal) -> u8 {
  claim result == refusal.exit_code

  exit_code = io.report(refusal.exit_code, "fair-shares: {system.unquoted_line(refusal.message)}")
  for line in refusal.hints { io.print_error(line) }
  exit_code
}

fn main() -> u8 {
  options = cli.read<Options>("fair-shares") catch e { return cli.report(e) }
  street = read_street(options.file) catch e {
    return refuse(match e {
      io.Error(failure) => refusals.unreadable_file(failure)
      Mistake(mistake) => refusals.mistake_in_file(mistake)
    })
  }

  print_report(street, options) catch e {
    return refuse(match e {
      NoPackage(failure) => refusals.no_package(street, failure)
      UncoveredMiles(failure) => refusals.uncovered_miles(street, failure)
      NegativeBill(failure) => refusals.negative_bill(street, failure)
      io.Error(failure) => refusals.lost_output(failure)
    })
  }

  0
}
