{
  "fps": 25,
  "timelines": [
    {
      "name": "harbour",
      "frames": 300,
      "tracks": [
        {"layer": "sky", "property": "x", "keyframes": [
          {"frame": 0, "value": 0}, {"frame": 300, "value": -30}]},
        {"layer": "cloud", "property": "x", "keyframes": [
          {"frame": 0, "value": 0}, {"frame": 300, "value": 36}]},
        {"layer": "boat", "property": "y", "keyframes": [
          {"frame": 0, "value": 10}, {"frame": 100, "value": 12}, {"frame": 300, "value": 4}]},
        {"layer": "glow", "property": "opacity", "keyframes": [
          {"frame": 0, "value": 0, "ease": "ease_in"}, {"frame": 200, "value": 12}]}
      ],
      "clips": [{"layer": "back", "clip": "photo", "start": 25}]
    },
    {
      "name": "photo",
      "frames": 150,
      "tracks": [
        {"layer": "photo", "property": "scale", "keyframes": [
          {"frame": 0, "value": 100}, {"frame": 150, "value": 106}]}
      ]
    }
  ],
  "optional": [
    {"name": "story", "start": 50, "end": 150},
    {"name": "offer", "start": 225, "end": 275}
  ]
}
