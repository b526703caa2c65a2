{
  "pack_sizes": [
    1
  ],
  "review_seconds": 0,
  "ledger": {
    "on_hand": 945,
    "received": 1000,
    "used": 30,
    "expired": 25,
    "orders": [
      [
        1,
        {
          "id": 1,
          "packs": [
            {
              "size": 1,
              "count": 55
            }
          ],
          "units": 55,
          "remaining": 55,
          "placed_at": "1970-01-03T00:00:00.000Z",
          "expected_at": "1970-01-13T00:00:00.000Z"
        }
      ]
    ],
    "on_order": 55,
    "last_id": 1
  },
  "demand": {
    "per_second": 0.00012014892705323588,
    "largest_request": 28.125,
    "evidence": 1051288.883436391,
    "usual_gap": 5400,
    "current_gap": 172800,
    "presumed_unmet": 0,
    "shelf": "steady",
    "to_recover": 0
  },
  "lead_time": {
    "usual": 864000,
    "guess": 864000,
    "variance": 0,
    "evidence": 1
  },
  "target": {
    "units": 1000,
    "least": 1000,
    "most": 1000000000000000000,
    "cushion": 900,
    "phase": "settled",
    "ran_low": false,
    "missed": 0,
    "surplus": {
      "seconds": 259200,
      "lowest": 965
    },
    "spoiled": 20
  },
  "clock": "1970-01-04T00:00:00.000Z",
  "was_last_request_unmet": true
}
