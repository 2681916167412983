{
  "troughs": ["T1", "T2", "T3"],
  "trough_grams": 60000,
  "rollers": ["R1"],
  "dryers": ["D1", "D2"],
  "recipe": {"wither_percent": 55, "rest_minutes": 120}
}
