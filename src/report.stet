// The order of the report's sections. Each is passed to `print` a line at a time, since some can be
// very long.
import ./pricing { Allocation }
import ./report/layout
import ./report/plan
import ./report/settling_up
import ./report/unneeded_features
import ./settlement { Settlement }
import ./street { Street }

pub fn write<E>(
  street: Street,
  allocation: Allocation,
  settled: Settlement? = none,
  with_subgroups: Bool = false,
  print: fn(Str) fails E,
) {
  proved require pricing.is_allocation_of(allocation, street)
  proved require if settled is some(year) { settlement.is_settlement_of(year, street) }
  claim if succeeds {
    plan.write(street, allocation, _) returned _
      and layout.write_optional_section(unneeded_features.section(street), _) returned _
  }

  plan.write(street, allocation, print)
  layout.write_optional_section(unneeded_features.section(street), print)
  if settled is some(year) { settling_up.write(street, year, print) }
  if with_subgroups { plan.write_subgroups(street, print) }
}
