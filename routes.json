[
  {
    "name": "acme-router",
    "version": 1,
    "serial_prefix": "AR",
    "quarantine": "review",
    "shipping": "dock",
    "steps": [
      {"name": "place", "station": "smt"},
      {"name": "reflow-top", "station": "oven"},
      {"name": "reflow-bottom", "station": "oven"},
      {"name": "xray", "station": "xray", "branch": "audit"},
      {"name": "xray-review", "station": "microscope", "branch": "audit"},
      {"name": "circuit-test", "station": "ict"},
      {"name": "function-test", "station": "fct"},
      {"name": "pack", "station": "packing"}
    ],
    "repairs": [
      {"name": "no-fault-found", "station": "rework", "voids": []},
      {"name": "reflash", "station": "rework", "voids": ["function-test"]},
      {"name": "replace-chip", "station": "rework", "voids": ["xray", "circuit-test", "function-test"]}
    ]
  }
]
