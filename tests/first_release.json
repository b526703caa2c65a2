{
  "pack_sizes": [
    10,
    50
  ],
  "review_seconds": 0,
  "ledger": {
    "on_hand": 100,
    "received": 221,
    "used": 120,
    "expired": 1,
    "orders": [
      [
        1,
        {
          "id": 1,
          "packs": [
            {
              "size": 50,
              "count": 9
            },
            {
              "size": 10,
              "count": 2
            }
          ],
          "units": 470,
          "remaining": 370,
          "placed_at": "1970-01-14T00:00:00.000Z",
          "expected_at": "1970-01-24T00:00:00.000Z"
        }
      ]
    ],
    "on_order": 370,
    "last_id": 1
  },
  "demand": {
    "per_second": 0.000138796332160276,
    "largest_request": 112.5,
    "evidence": 1535799.1719929874,
    "usual_gap": 64800,
    "current_gap": 0,
    "presumed_unmet": 143.90403718377416
  },
  "lead_time": {
    "usual": 894315.7894736842,
    "guess": 864000,
    "variance": 4319521329.639889,
    "evidence": 1.2127659574468086
  },
  "target": {
    "units": 465,
    "least": 1,
    "most": 1000000000000000000,
    "cushion": 345,
    "phase": {
      "raised": {
        "awaited": 365,
        "spare": 344,
        "due_in": -172800
      }
    },
    "ran_low": false,
    "missed": 0,
    "spoiled": 0
  },
  "clock": "1970-01-26T00:00:00.000Z",
  "was_last_request_unmet": false
}
