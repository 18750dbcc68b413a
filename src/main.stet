// fair-shares [--settle] [--subgroups] [FILE]
//
// Exits with 1 if no package suits the neighbors, 2 for a mistake in the command or its input, and
// 3 if output was lost. A closed pipe ends it with 141.
import cli
import io
import system
import ./pricing { NoPackage }
import ./reading/mistakes { Mistake }
import ./reading/street_file
import ./report
import ./report/unneeded_features
import ./settlement { NegativeBill, Settlement }
import ./street { Street }
import ./wording

// Splits a shared car's costs by what each neighbor adds, averaged over every order of joining.
data Options {
  file: cli.File?,  // JSON that lists the neighbors, cars, add-ons and insurance (default: stdin)
  settle: Bool,     // also share out the receipts at the miles driven, and say who pays whom
  subgroups: Bool,  // also list the cheapest package for every subgroup
}

Options is cli.Cli { file as "FILE" }

fn read_street(file: cli.File?) -> Street {
  reader = io.reader_or_stdin(file?.path())
  source = reader.read_all()
  street_file.parse(source)
}

// The planned miles have a package, but those driven don't.
data NoPackageAsDriven { cause: NoPackage }

fn settle(street: Street) -> Settlement {
  settlement.settle(street) catch NoPackage(cause) { fail NoPackageAsDriven { cause } }
}

fn print_report(street: Street, options: Options) {
  allocation = pricing.allocate(street)
  settled = if options.settle { settle(street) } else { none }
  io.with_stdout(add => {
    report.write(street, allocation, settled, options.subgroups, line => add("{line}\n"))
  })
}

fn no_package_message(street: Street, failure: NoPackage) -> Text {
  needs = wording.needs(pricing.needs_of(street.neighbors, failure.group))
  "no package meets the needs of {wording.names(street.neighbors, failure.group)}: {needs}"
}

fn negative_bill_message(street: Street, failure: NegativeBill) -> Text {
  (name, bill) = (street.neighbors[failure.person].name, wording.cents(failure.cents))
  "refunds would leave {name} with a final bill of {bill}, and no bill can be negative"
}

// Prints the message on standard error, with any control characters escaped, and returns the code.
fn report_error(exit_code: u8, message: Str) -> u8 {
  io.report(exit_code, "fair-shares: {system.unquoted_line(message)}")
}

// A slip in a feature's name may be the cause, so the message is followed by those nobody needs.
fn report_no_package(street: Street, message: Str, advice: Str? = none) -> u8 {
  claim result == 1

  exit_code = report_error(1, message)
  if advice is some(line) { io.print_error(line) }
  for line in unneeded_features.section(street) { io.print_error(line) }
  exit_code
}

// The planned miles have a package, so all that's missing is a band with enough miles.
fn report_no_package_as_driven(driven: Street, failure: NoPackage) -> u8 {
  total = wording.miles(driven.neighbors.sum(neighbor => neighbor.miles))
  report_no_package(
    driven,
    "at the miles driven, {no_package_message(driven, failure)}",
    advice: "Add an insurance band that covers everyone for the {total} driven, and run this again.",
  )
}

fn main() -> u8 {
  options = cli.read<Options>("fair-shares") catch e { return cli.report(e) }
  input = read_street(options.file) catch e {
    return match e {
      io.Error(failure) => report_error(2, "{failure}")
      Mistake(mistake) => report_error(2, mistake.message)
    }
  }

  print_report(input, options) catch e {
    return match e {
      NoPackage(failure) => report_no_package(input, no_package_message(input, failure))
      NoPackageAsDriven { cause } => report_no_package_as_driven(input.as_driven(), cause)
      NegativeBill(failure) => report_error(2, negative_bill_message(input, failure))
      io.Error(failure) => report_error(3, "the output is incomplete: {failure}")
    }
  }

  0
}
