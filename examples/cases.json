[
  {
    "id": "dental",
    "request": {
      "carrier": "Oldtel",
      "account": "B-1001",
      "name": "Harbor Dental Limited",
      "postcode": "n19gu",
      "date": "2027-02-01",
      "numbers": ["+442079460010..+442079460019", "+442079460015..+442079460024", "+442079460050"]
    },
    "objections": [{ "reason": "splits_group" }]
  },
  {
    "id": "mobile",
    "request": {
      "carrier": "Oldtel",
      "account": "H-2002",
      "name": "ONeil, Ms Zoe",
      "date": "2027-02-01",
      "numbers": ["+447700900123"]
    },
    "objections": [{ "reason": "name_mismatch" }, { "reason": "unpaid_balance" }]
  }
]
