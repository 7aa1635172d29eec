[
  {
    "name": "acme-router",
    "version": 1,
    "serial_prefix": "AR",
    "shipping": "dock",
    "steps": [
      {"name": "place", "station": "smt"},
      {"name": "reflow-top", "station": "oven"},
      {"name": "reflow-bottom", "station": "oven"},
      {"name": "circuit-test", "station": "ict"},
      {"name": "function-test", "station": "fct"},
      {"name": "pack", "station": "packing"}
    ]
  }
]
