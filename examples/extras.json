{
  "neighbors": [
    { "name": "Ann", "miles": 1000, "seats": 4, "features": ["tow bar"] },
    { "name": "Ben", "miles": 3000, "seats": 3 }
  ],
  "add_ons": [
    { "name": "rack", "price": 80, "cars": [] },
    { "name": "sunroof", "price": 300, "cars": ["hatchback"] },
    { "name": "dog guard", "price": 40 },
    { "name": "rack", "price": 90, "cars": [] }
  ],
  "cars": [
    { "name": "hatchback", "seats": 5, "price": 1800, "per_mile": 0.1 },
    { "name": "van", "seats": 5, "price": 3000, "per_mile": 0.2, "features": ["sunroof", "tow bar", "sunroof"] },
    { "name": "estate", "seats": 5, "price": 2600, "per_mile": 0.15, "features": ["heated seats", "tow bar", "sunroof"] },
    { "name": "coupe", "seats": 2, "price": 900, "features": ["sunroof", "alloy wheels"] }
  ],
  "insurance": [
    { "name": "standard", "price": 600 }
  ]
}
