{
  "seed": 21,
  "lobes": [
    { "center": [-22, 0, -8], "radius": 27 },
    { "center": [17, 0, 4], "radius": 26 },
    { "center": [-16, 0, 28], "radius": 17 }
  ],
  "lumpiness": 0.8,
  "inlets": [
    { "from": [-38, 6, 6], "to": [-32, 4, 1], "radius": 3 },
    { "from": [26, -6, 24], "to": [21, -3, 14], "radius": 2 }
  ],
  "crystal_size": 3.5,
  "history": [
    { "thickness": 0.7, "color": "#2c3548", "cloudiness": 0.5 },
    { "thickness": 1.4, "color": "#c9a970" },
    { "thickness": 0.5, "color": "#fbfaf5", "cloudiness": 0.8 },
    { "thickness": 2.4, "color": "#6f9bcb", "cloudiness": 0.2 },
    { "thickness": 1.2, "color": "#27497f", "cloudiness": 0.1 },
    { "thickness": 0.4, "color": "#f4f7fb", "cloudiness": 0.8 },
    { "thickness": 2.2, "color": "#a9c6de", "cloudiness": 0.2 },
    { "thickness": 1.2, "color": "#4b8d9f", "cloudiness": 0.2 },
    { "water": "quiet", "thickness": 4, "color": "#e9eef4", "cloudiness": 0.6 },
    { "water": "quiet", "thickness": 2.5, "color": "#2f5188", "cloudiness": 0.2 },
    { "water": "quiet", "thickness": 1, "color": "#e2c48c" },
    { "water": "quiet", "thickness": 2, "color": "#b5cbe2" },
    { "thickness": 0.4, "color": "#ffffff", "cloudiness": 0.8 },
    { "thickness": 2.5, "color": "#7d84c0", "cloudiness": 0.2 },
    { "thickness": 0.6, "color": "#f3efe6", "cloudiness": 0.7 },
    { "thickness": 2, "color": "#2b4c86", "cloudiness": 0.2 },
    { "thickness": 15, "color": "#9fc2e0", "cloudiness": 0.2 }
  ]
}
