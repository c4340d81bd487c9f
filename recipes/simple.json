{
  "lobes": [
    { "center": [0, 0, 0], "radius": 25 },
    { "center": [32, 0, 8], "radius": 16 }
  ],
  "inlets": [{ "from": [0, 0, 30], "to": [0, 0, 0], "radius": 1 }],
  "history": [
    { "thickness": 4, "color": "#b33a17" },
    { "water": "quiet", "thickness": 9, "color": "ivory", "cloudiness": 0.8 },
    { "thickness": 20, "color": "steelblue" }
  ]
}
