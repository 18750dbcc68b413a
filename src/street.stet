// Who shares the car, what they can choose from, and how the year really went.
import ./catalog { Catalog, Name, Risk, Seats }
import ./groups
import ./ledger { Receipt, Transfer }

// This limit keeps the whole street's mileage cost within a Money.
pub type OwnMiles = Int where 0 <= it <= 10_000_000

pub data Neighbor {
  name: Name,
  miles: OwnMiles,
  seats: Seats = 1,
  risk: Risk = 0,
  features: List<Name> = [],
  driven: OwnMiles? = none,  // Their real miles, or none to go by the planned ones.
}

pub type Neighbors = List<Neighbor>
  where 1 <= it.size <= groups.max_people, "must list 1 to 20 neighbors"

pub data Street {
  neighbors: Neighbors,
  catalog: Catalog,
  receipts: List<Receipt> = [],
  transfers: List<Transfer> = [],
}

// The same street, with everyone's `driven` in place of `miles`.
pub fn Street.as_driven(self) -> Street {
  claim identical(result, Street { ..self, neighbors: result.neighbors })
  claim result.neighbors.size == @neighbors.size and every person, planned in @neighbors {
    result.neighbors[person]
      == if planned.driven is some(miles) { Neighbor { ..planned, miles } } else { planned }
  }

  neighbors = @neighbors.map(planned => {
    Neighbor { ..planned, miles: planned.driven else planned.miles }
  })

  Street { ..self, neighbors }
}
