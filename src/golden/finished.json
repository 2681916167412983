{
  "lot": "L1",
  "plot": "P1",
  "outcome": "finished",
  "trough": "T1",
  "roller": "R1",
  "dryer": "D1",
  "missed_timing": false,
  "deviations": [
    {
      "kind": "ready_by_hand"
    }
  ],
  "weights": {
    "fresh_grams": 10000,
    "made_grams": 2300,
    "lost_grams": 7700
  },
  "timings": [
    {
      "stage": "queued",
      "began": "2027-01-08T16:49:00.000Z",
      "ended": "2027-01-08T16:49:00.000Z",
      "minutes": 0
    },
    {
      "stage": "filling",
      "began": "2027-01-08T16:49:00.000Z",
      "ended": "2027-01-08T16:50:00.000Z",
      "minutes": 1
    },
    {
      "stage": "withering",
      "began": "2027-01-08T16:50:00.000Z",
      "ended": "2027-01-08T16:50:00.000Z",
      "minutes": 0
    },
    {
      "stage": "ready",
      "began": "2027-01-08T16:50:00.000Z",
      "ended": "2027-01-08T16:50:00.000Z",
      "minutes": 0
    },
    {
      "stage": "rolling",
      "began": "2027-01-08T16:50:00.000Z",
      "ended": "2027-01-08T16:50:00.000Z",
      "minutes": 0
    },
    {
      "stage": "resting",
      "began": "2027-01-08T16:50:00.000Z",
      "ended": "2027-01-08T16:51:00.000Z",
      "minutes": 1
    },
    {
      "stage": "drying",
      "began": "2027-01-08T16:51:00.000Z",
      "ended": "2027-01-08T16:51:00.000Z",
      "minutes": 0
    }
  ],
  "recipe": {
    "queue_minutes": 120,
    "fill_minutes": 1,
    "wither_percent": 55,
    "wither_tolerance_percent": 3,
    "wither_min_minutes": 0,
    "wither_max_minutes": 1200,
    "ready_minutes": 90,
    "roll_minutes": 1,
    "rest_minutes": 1,
    "dry_minutes": 1,
    "tolerance_minutes": 10
  },
  "baskets": [
    {
      "ticket": "B1",
      "plot": "P1",
      "grams": 10000,
      "arrived": "2027-01-08T16:49:00.000Z"
    }
  ],
  "corrections": [],
  "readings": []
}
