[
  { "name": "ALPHA", "square": "FN31", "band": "20m", "cycle_seconds": 60 },
  { "name": "BRAVO", "square": "JO62", "band": "40m", "cycle_seconds": 180 },
  { "name": "CHARLIE", "square": "QF56", "band": "10m", "cycle_seconds": 600 }
]
