[
  {
    "name": "acme-router",
    "version": 4,
    "serial_prefix": "AR",
    "max_oven_passes": 3,
    "visit_seconds": 900,
    "quarantine": "review",
    "shipping": "dock",
    "steps": [
      {"name": "place", "station": "smt"},
      {"name": "reflow-top", "station": "oven", "oven": true, "cool_seconds": 120,
       "voids": ["xray", "xray-review", "circuit-test", "function-test"]},
      {"name": "reflow-bottom", "station": "oven", "oven": true, "cool_seconds": 120,
       "voids": ["xray", "xray-review", "circuit-test", "function-test"]},
      {"name": "xray", "station": "xray", "branch": "audit"},
      {"name": "xray-review", "station": "microscope", "branch": "audit"},
      {"name": "circuit-test", "station": "ict", "max_failures": 3},
      {"name": "function-test", "station": "fct", "max_failures": 3},
      {"name": "pack", "station": "packing"}
    ],
    "repairs": [
      {"name": "no-fault-found", "station": "rework", "voids": []},
      {"name": "reflash", "station": "rework", "voids": ["function-test"]},
      {"name": "replace-chip", "station": "rework",
       "voids": ["xray", "xray-review", "circuit-test", "function-test"]},
      {"name": "reball", "station": "bga", "oven": true, "cool_seconds": 300,
       "voids": ["xray", "xray-review", "circuit-test", "function-test"]}
    ]
  }
]
