{
  "pack_sizes": [
    1
  ],
  "review_seconds": 0,
  "ledger": {
    "on_hand": 3,
    "received": 121,
    "used": 118,
    "expired": 0,
    "orders": [
      [
        1,
        {
          "id": 1,
          "packs": [
            {
              "size": 1,
              "count": 469
            }
          ],
          "units": 469,
          "remaining": 469,
          "placed_at": "1970-01-11T00:00:00.000Z",
          "expected_at": "1970-01-21T00:00:00.000Z"
        }
      ]
    ],
    "on_order": 469,
    "last_id": 1,
    "expiry_tally": 0,
    "tally_at_order": []
  },
  "backlog": {
    "requests": [],
    "owed": 0,
    "last_id": 0
  },
  "demand": {
    "per_second": 0.00014190783680469087,
    "largest_request": 110.625,
    "evidence": 1487189.0566008817,
    "usual_gap": 54000,
    "current_gap": 86400,
    "presumed_unmet": 12125.967891826112,
    "shelf": "steady",
    "to_recover": 5340600,
    "was_recovering": false
  },
  "lead_time": {
    "usual": 864000,
    "guess": 864000,
    "variance": 0,
    "evidence": 1
  },
  "target": {
    "units": 472,
    "least": 1,
    "most": 1000000000000000000,
    "cushion": 354,
    "phase": {
      "raised": {
        "awaited": 469,
        "spare": 331,
        "due_in": -84672000
      }
    },
    "ran_low": false,
    "missed": 0,
    "spoiled": 0
  },
  "clock": "1970-01-12T00:00:00.000Z",
  "was_last_request_unmet": true,
  "unmet_at": "1970-01-12T00:00:00.000Z",
  "set_back_from": "1972-09-27T00:00:00.000Z"
}
