{
  "fps": 25,
  "timelines": [
    {
      "name": "spot",
      "frames": 375,
      "tracks": [
        {"layer": "sky", "property": "x", "keyframes": [
          {"frame": 25, "value": 0}, {"frame": 325, "value": -30}]},
        {"layer": "price", "property": "scale", "keyframes": [
          {"frame": 175, "value": 0}, {"frame": 195, "value": 100}]}
      ],
      "clips": [
        {"layer": "open", "clip": "logo", "start": 0},
        {"layer": "middle", "clip": "pour", "start": 50},
        {"layer": "close", "clip": "logo", "start": 325}
      ],
      "texts": [
        {"layer": "legal", "words": "Terms apply", "start": 100, "end": 325, "minimum": 75},
        {"layer": "price", "words": "2 for 1", "start": 195, "end": 325, "minimum": 40}
      ]
    },
    {
      "name": "logo",
      "frames": 50,
      "tracks": [
        {"layer": "mark", "property": "rotation", "keyframes": [
          {"frame": 0, "value": 0}, {"frame": 25, "value": 360}]}
      ],
      "protected": [{"name": "spin", "start": 0, "end": 25}]
    },
    {
      "name": "pour",
      "frames": 125,
      "tracks": [
        {"layer": "bottle", "property": "y", "keyframes": [
          {"frame": 0, "value": 120}, {"frame": 25, "value": 50}]}
      ],
      "texts": [{"layer": "line", "words": "Freshly squeezed", "start": 25, "end": 125, "minimum": 50}]
    }
  ],
  "optional": [
    {"name": "story", "start": 50, "end": 175},
    {"name": "opening", "start": 0, "end": 50}
  ]
}
