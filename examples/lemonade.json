{
  "fps": 30,
  "timelines": [
    {
      "name": "lemonade",
      "frames": 450,
      "tracks": [
        {"layer": "sky", "property": "x", "keyframes": [
          {"frame": 0, "value": 0}, {"frame": 450, "value": -18}]},
        {"layer": "headline", "property": "opacity", "keyframes": [
          {"frame": 60, "value": 0}, {"frame": 75, "value": 100},
          {"frame": 180, "value": 100}, {"frame": 195, "value": 0}]},
        {"layer": "bottle", "property": "y", "keyframes": [
          {"frame": 195, "value": 120, "ease": "ease_out"}, {"frame": 225, "value": 50}]}
      ],
      "clips": [
        {"layer": "opening", "clip": "logo", "start": 0},
        {"layer": "left badge", "clip": "badge", "start": 240},
        {"layer": "right badge", "clip": "badge", "start": 315},
        {"layer": "closing", "clip": "logo", "start": 390}
      ],
      "texts": [
        {"layer": "headline", "words": "Summer in a bottle", "start": 75, "end": 180, "minimum": 40},
        {"layer": "footer", "words": "Ask your grocer", "start": 414, "end": 450, "minimum": 30}
      ]
    },
    {
      "name": "logo",
      "frames": 60,
      "tracks": [
        {"layer": "lemon", "property": "rotation", "keyframes": [
          {"frame": 0, "value": -360, "ease": "ease_in_out"}, {"frame": 24, "value": 0}]}
      ],
      "protected": [{"name": "lemon spin", "start": 0, "end": 24}]
    },
    {
      "name": "badge",
      "frames": 60,
      "clips": [{"layer": "star", "clip": "pop", "start": 0}],
      "texts": [{"layer": "offer", "words": "2 for 1", "start": 10, "end": 60, "minimum": 15}]
    },
    {
      "name": "pop",
      "frames": 10,
      "tracks": [
        {"layer": "star", "property": "scale", "keyframes": [
          {"frame": 0, "value": 0, "ease": {"bezier": [120, 130]}}, {"frame": 10, "value": 100}]}
      ]
    }
  ]
}
