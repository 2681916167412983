{
  "lot": "L2",
  "plot": "P2",
  "outcome": "discarded",
  "reason": "mould",
  "trough": "T2",
  "missed_timing": false,
  "deviations": [],
  "weights": {
    "fresh_grams": 14000,
    "made_grams": 0,
    "lost_grams": 14000
  },
  "timings": [
    {
      "stage": "queued",
      "began": "2027-01-08T16:49:00.000Z",
      "ended": "2027-01-08T16:49:00.000Z",
      "minutes": 0
    },
    {
      "stage": "filling",
      "began": "2027-01-08T16:49:00.000Z",
      "ended": "2027-01-08T16:50:00.000Z",
      "minutes": 1
    },
    {
      "stage": "withering",
      "began": "2027-01-08T16:50:00.000Z",
      "ended": "2027-01-08T16:51:00.000Z",
      "minutes": 1
    }
  ],
  "recipe": {
    "queue_minutes": 120,
    "fill_minutes": 1,
    "wither_percent": 55,
    "wither_tolerance_percent": 3,
    "wither_min_minutes": 0,
    "wither_max_minutes": 1200,
    "ready_minutes": 90,
    "roll_minutes": 1,
    "rest_minutes": 1,
    "dry_minutes": 1,
    "tolerance_minutes": 10
  },
  "baskets": [
    {
      "ticket": "B2",
      "plot": "P2",
      "grams": 14000,
      "arrived": "2027-01-08T16:49:00.000Z"
    }
  ],
  "corrections": [
    {
      "ticket": "B3",
      "at": "2027-01-08T16:49:00.000Z",
      "old_grams": 900,
      "new_grams": 0
    },
    {
      "ticket": "B2",
      "at": "2027-01-08T16:49:00.000Z",
      "old_grams": 1400,
      "new_grams": 14000
    },
    {
      "ticket": "B2",
      "at": "2027-01-08T16:49:00.000Z",
      "old_plot": "P7",
      "new_plot": "P2"
    }
  ],
  "readings": []
}
