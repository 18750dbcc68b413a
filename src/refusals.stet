// Each reason to end without a whole report, with its exit code and what the user is told.
import io
import ./groups { Group }
import ./packages { Needs }
import ./pricing { NoPackage }
import ./reading/mistakes { Mistake }
import ./report/unneeded_features
import ./settlement { NegativeBill, UncoveredMiles }
import ./street { Street }
import ./wording

pub data Refusal {
  exit_code: u8,
  message: Text,
  hints: List<Text> = [],  // Lines that follow the message.
}

// A slip in a feature's name may be the cause, so the message is followed by those nobody needs.
pub fn no_package(street: Street, failure: NoPackage) -> Refusal {
  claim result.exit_code == 1

  message = unmet_needs(street, failure.group, pricing.needs_of(street.neighbors, failure.group))
  Refusal { exit_code: 1, message, hints: unneeded_features.section(street) }
}

// The planned miles have a package, so all that's missing is a band with enough miles.
pub fn uncovered_miles(street: Street, failure: UncoveredMiles) -> Refusal {
  claim result.exit_code == 1

  message = "at the miles driven, {unmet_needs(street, failure.group, failure.needs)}"
  total = wording.miles(failure.total_miles)
  advice = "Add an insurance band that covers everyone for the {total} driven, and run this again."
  Refusal { exit_code: 1, message, hints: [advice] + unneeded_features.section(street) }
}

fn unmet_needs(street: Street, group: Group, needs: Needs) -> Text {
  "no package meets the needs of {wording.names(street.neighbors, group)}: {wording.needs(needs)}"
}

pub fn unreadable_file(failure: io.Error) -> Refusal {
  Refusal { exit_code: 2, message: "{failure}" }
}

pub fn mistake_in_file(mistake: Mistake) -> Refusal {
  Refusal { exit_code: 2, message: mistake.message }
}

pub fn negative_bill(street: Street, failure: NegativeBill) -> Refusal {
  (name, bill) = (street.neighbors[failure.person].name, wording.cents(failure.cents))
  message = "refunds would leave {name} with a final bill of {bill}, and no bill can be negative"
  Refusal { exit_code: 2, message }
}

pub fn lost_output(failure: io.Error) -> Refusal {
  Refusal { exit_code: 3, message: "the output is incomplete: {failure}" }
}
