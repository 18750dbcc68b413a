part of packages

spec fn is_best_offer(add_on: AddOn, car: Car, on_offer: [AddOn]) -> Bool {
  every other in on_offer {
    if other.name == add_on.name and is_for(other.cars, car) { add_on.price <= other.price }
  }
}

spec fn has_distinct_names(add_ons: [AddOn]) -> Bool {
  every later in 0..add_ons.size {
    every earlier in 0..later { add_ons[earlier].name != add_ons[later].name }
  }
}

// Pairs each chosen add-on with one of the others, which can't be paired twice.
proof fn each_cheaper_is_cheaper(chosen: [AddOn], others: [AddOn]) {
  require has_distinct_names(chosen)
  require every add_on in chosen {
    any other in others { other.name == add_on.name and add_on.price <= other.price }
  }

  claim add_ons_price(chosen) <= add_ons_price(others)

  if chosen.last() is some(last) {
    spec at =
      others.find_where(other => other.name == last.name and last.price <= other.price) else 0
    each_cheaper_is_cheaper(chosen[..chosen.size - 1], others.without(at))
  }
}
