{
  "name": "Fornax core",
  "center": {"ra": 54.62, "dec": -35.45},
  "columns": 132,
  "rows": 108,
  "cell_arcseconds": 30,
  "filters": ["r", "g"],
  "goal_seconds": 600,
  "exposure_seconds": 150,
  "detectors": [
    {"name": "A1", "x": [390, 990], "y": [585, 1035]},
    {"name": "A2", "x": [-300, 300], "y": [585, 1035]},
    {"name": "A3", "x": [-990, -390], "y": [585, 1035]},
    {"name": "B1", "x": [735, 1335], "y": [45, 495]},
    {"name": "B2", "x": [45, 645], "y": [45, 495],
      "dead": [{"x": [285, 345], "y": [45, 495]}]},
    {"name": "B3", "x": [-645, -45], "y": [45, 495]},
    {"name": "B4", "x": [-1335, -735], "y": [45, 495]},
    {"name": "C1", "x": [735, 1335], "y": [-495, -45]},
    {"name": "C2", "x": [45, 645], "y": [-495, -45],
      "dead": [{"x": [465, 645], "y": [-495, -345]}]},
    {"name": "C3", "x": [-645, -45], "y": [-495, -45]},
    {"name": "C4", "x": [-1335, -735], "y": [-495, -45],
      "dead": [{"x": [-1335, -1035], "y": [-495, -45]}]},
    {"name": "D1", "x": [390, 990], "y": [-1035, -585], "working": false},
    {"name": "D2", "x": [-300, 300], "y": [-1035, -585]},
    {"name": "D3", "x": [-990, -390], "y": [-1035, -585]}
  ]
}
