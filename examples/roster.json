[
  { "name": "maersk", "codes": ["MSK", "MAEU"], "address": "MAEU" },
  { "name": "cma-cgm", "codes": ["CMA"] }
]
