{
  "seed": 7,
  "lobes": [
    { "center": [0, 0, 0], "radius": 31 },
    { "center": [-20, 4, -8], "radius": 22 },
    { "center": [12, -6, -14], "radius": 21 },
    { "center": [43, 1, 11], "radius": 17 }
  ],
  "lumpiness": 0.7,
  "inlets": [{ "from": [-11, 0, 25], "to": [-7, 0, 16], "radius": 2.2 }],
  "crystal_size": 3,
  "history": [
    { "thickness": 0.8, "color": "#5a4636", "cloudiness": 0.6 },
    { "thickness": 1.6, "color": "#b9b4b0", "cloudiness": 0.1 },
    { "thickness": 0.5, "color": "#fbf4e8", "cloudiness": 0.9 },
    { "thickness": 2.6, "color": "#b33a17" },
    { "thickness": 1.5, "color": "#e88a34" },
    { "thickness": 0.6, "color": "#fdf1dc", "cloudiness": 0.9 },
    { "thickness": 1.8, "color": "#8a2219" },
    { "thickness": 1.4, "color": "#e9b79a", "cloudiness": 0.4 },
    { "water": "quiet", "thickness": 5, "color": "#f1e4d0", "cloudiness": 0.7 },
    { "water": "quiet", "thickness": 2.5, "color": "#c9622a" },
    { "water": "quiet", "thickness": 1.2, "color": "#fffaf0", "cloudiness": 0.9 },
    { "water": "quiet", "thickness": 3, "color": "#8f9aa8", "cloudiness": 0.2 },
    { "water": "quiet", "thickness": 1.5, "color": "#f6e9d6", "cloudiness": 0.8 },
    { "thickness": 2.2, "color": "#cf531c" },
    { "thickness": 0.5, "color": "#fff6ea", "cloudiness": 0.9 },
    { "thickness": 2, "color": "#e9a542" },
    { "thickness": 1.6, "color": "#9c2a1c" },
    { "thickness": 0.7, "color": "#f8eee4", "cloudiness": 0.8 },
    { "thickness": 3, "color": "#a9aeb9", "cloudiness": 0.2 },
    { "thickness": 8, "color": "#d9703a" }
  ]
}
