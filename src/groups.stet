// Subgroups of the neighbors, who are numbered from 0 in the order that they're listed.

// Each neighbor doubles the work. 20 is also the most whose joining orders an Int can count.
pub const max_people = 20

pub type Headcount = Int where 1 <= it <= max_people
pub type Person = Int where 0 <= it < max_people

// Bit p is set if person p is a member. So a group is also its own index in a list of all groups.
pub type Group = Int where 0 <= it < 1 << max_people

pub fn everyone(people: Headcount) -> Group { (1 << people) - 1 }

pub fn only(person: Person) -> Group { 1 << person }

pub fn has(group: Group, person: Person) -> Bool { ((group >> person) & 1) == 1 }

pub fn members(group: Group, people: Headcount) -> List<Person> {
  var found = List<Person>()
  for person in 0..people {
    if has(group, person) { found.push(person) }
  }

  found
}

expect members(0, 3) == []
expect members(0b101, 3) == [0, 2]
expect members(everyone(max_people), max_people).size == max_people
