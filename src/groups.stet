// Subgroups of the neighbors, who are numbered from 0 in the order that they're listed.

// Each neighbor doubles the work. 20 is also the most whose joining orders an Int can count.
pub const max_people = 20

pub type Headcount = Int where 1 <= it <= max_people
pub type Person = Int where 0 <= it < max_people

// Bit p is set if person p is a member. So a group is also its own index in a list of all groups.
pub type Group = Int where 0 <= it < 1 << max_people

pub fn everyone(people: Headcount) -> Group { (1 << people) - 1 }

pub fn only(person: Person) -> Group { 1 << person }

pub fn has(group: Group, person: Person) -> Bool { ((group >> person) & 1) == 1 }

// `has`, for any numbers.
pub spec fn is_member(group: Int, person: Int) -> Bool {
  0 <= group < 1 << max_people and 0 <= person < max_people and has(group, person)
}

// How many of the first `people` are members.
pub spec fn size_of(group: Int, people: Int) -> Int {
  claim 0 <= result <= max(people, 0)

  if people <= 0 {
    0
  } else {
    size_of(group, people - 1) + Int(is_member(group, people - 1))
  }
}

pub spec fn joined_by(group: Group, person: Int) -> Group {
  if 0 <= person < max_people { group | (1 << person) } else { group }
}

pub spec fn includes(group: Group, part: Group) -> Bool { (group & part) == part }

pub fn members(group: Group, people: Headcount) -> List<Person> {
  claim result.size == size_of(group, people)
  claim result == range_list(0, people).filter(person => is_member(group, person))

  var found = List<Person>()
  for person in 0..people {
    if has(group, person) { found.push(person) }
  }

  found
}

pub proof fn joining_adds_one(group: Group, person: Person, people: Int) {
  require 0 <= people <= max_people, not is_member(group, person)
  claim size_of(joined_by(group, person), people) == size_of(group, people) + Int(person < people)

  if people > 0 { joining_adds_one(group, person, people - 1) }
}

pub proof fn a_part_is_smaller(group: Group, part: Group, people: Int) {
  require 0 <= people <= max_people, includes(group, part)

  spec low_bits = (1 << people) - 1
  claim size_of(part, people) <= size_of(group, people)
  claim (size_of(part, people) == size_of(group, people))
    == ((part & low_bits) == (group & low_bits))

  if people > 0 { a_part_is_smaller(group, part, people - 1) }
}

pub proof fn sizes_at_the_ends(group: Group, people: Int) {
  require 0 <= people <= max_people

  spec low_bits = (1 << people) - 1
  claim (size_of(group, people) == 0) == ((group & low_bits) == 0)
  claim (size_of(group, people) == people) == ((group & low_bits) == low_bits)

  if people > 0 { sizes_at_the_ends(group, people - 1) }
}

pub proof fn has_a_member(group: Group, people: Int) {
  require 0 <= people <= max_people, 0 < group < 1 << people
  claim any person in 0..people { is_member(group, person) }

  if not is_member(group, people - 1) { has_a_member(group, people - 1) }
}

expect members(0, 3) == []
expect members(0b101, 3) == [0, 2]
expect members(everyone(max_people), max_people).size == max_people
