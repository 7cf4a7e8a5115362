{
  "policy": {
    "permitted_grounds": [
      "not_on_account", "name_mismatch", "postcode_mismatch", "account_closed", "account_locked",
      "transfer_pending", "splits_group", "strands_service", "strands_numbers"
    ],
    "name_tolerance": {
      "max_typos": 1,
      "ignored_words": ["Ltd", "Limited", "Mr", "Ms"],
      "ignores_accents": true,
      "ignores_word_order": true
    }
  },
  "accounts": [
    {
      "carrier": "Oldtel",
      "id": "B-1001",
      "holder": "Harbour Dental Ltd",
      "postcode": "N1 9GU",
      "numbers": ["+442079460000..+442079460099"],
      "main_number": "+442079460000",
      "blocks": ["+442079460010..+442079460019", "+442079460020..+442079460029"],
      "services": [
        { "id": "reception", "link": "moves_together", "numbers": ["+442079460001", "+442079460002"] },
        { "id": "lift alarm", "link": "stays_behind", "numbers": ["+442079460050"] }
      ],
      "pending": ["+442079460099"]
    },
    {
      "carrier": "Oldtel",
      "id": "H-2002",
      "holder": "Zoë O'Neil",
      "numbers": ["+447700900123"],
      "is_in_arrears": true,
      "contract_ends": "2027-06-30"
    }
  ]
}
