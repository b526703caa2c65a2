{
  "pack_sizes": [
    1
  ],
  "review_seconds": 0,
  "ledger": {
    "on_hand": 100,
    "received": 100,
    "used": 0,
    "expired": 0,
    "orders": [],
    "on_order": 0,
    "last_id": 0,
    "expiry_tally": 0,
    "tally_at_order": []
  },
  "backlog": {
    "requests": [],
    "owed": 0,
    "last_id": 0
  },
  "demand": {
    "per_second": 0.00015543356156358794,
    "largest_request": 1,
    "evidence": 13709.579098967557,
    "usual_gap": 0,
    "current_gap": 39600,
    "presumed_unmet": 0,
    "shelf": "steady",
    "to_recover": 0,
    "was_recovering": false
  },
  "lead_time": {
    "usual": 3600,
    "guess": 3600,
    "variance": 0,
    "evidence": 1
  },
  "target": {
    "units": 46,
    "least": 1,
    "most": 1000000000000000000,
    "cushion": 13,
    "phase": "settled",
    "ran_low": false,
    "missed": 0,
    "surplus": {
      "seconds": 39600,
      "lowest": 46
    },
    "spoiled": 0
  },
  "clock": "1970-01-01T11:00:00.000Z",
  "was_last_request_unmet": false
}
