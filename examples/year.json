{
  "neighbors": [
    { "name": "Ann", "miles": 3000, "seats": 7, "driven": 2000 },
    { "name": "Ben", "miles": 4000, "driven": 6000 }
  ],
  "cars": [
    { "name": "hatchback", "seats": 5, "price": 1800, "per_mile": 0.1 },
    { "name": "minivan", "seats": 7, "price": 3000, "per_mile": 0.2 }
  ],
  "insurance": [
    { "name": "standard", "price": 400, "max_miles": 8000 }
  ],
  "receipts": [
    { "name": "lease and insurance", "amount": 3400, "paid_by": "Ann", "split": "package" },
    { "name": "fuel", "amount": 1700, "paid_by": "Ben", "split": "package" },
    { "name": "tires", "amount": 400, "paid_by": "Ben", "split": "miles" },
    { "name": "parking fine", "amount": 60, "paid_by": "Ann", "split": "equal", "among": ["Ben"] }
  ],
  "transfers": [
    { "from": "Ben", "to": "Ann", "amount": 200 }
  ]
}
