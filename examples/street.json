{
  "neighbors": [
    { "name": "Ann", "miles": 3000, "seats": 7 },
    { "name": "Ben", "miles": 2020, "features": ["tow bar"] },
    { "name": "Cleo", "miles": 1510, "risk": 2 },
    { "name": "Dev", "miles": 9000 }
  ],
  "cars": [
    { "name": "hatchback", "seats": 5, "price": 1800, "per_mile": 0.12 },
    { "name": "estate", "seats": 5, "price": 2600, "per_mile": 0.155, "features": ["tow bar"] },
    { "name": "minivan", "seats": 7, "price": 3900, "per_mile": 0.34 }
  ],
  "add_ons": [
    { "name": "tow bar", "price": 250, "cars": ["minivan"] }
  ],
  "insurance": [
    { "name": "low mileage", "price": 450, "max_miles": 6000 },
    { "name": "standard", "price": 700 },
    { "name": "new driver", "price": 1600, "max_risk": 2 }
  ]
}
