{"fps": 25, "timelines": [
  {"name": "sale", "frames": 250,
   "tracks": [{"layer": "can", "property": "x", "keyframes": [
     {"frame": 75, "value": 0}, {"frame": 100, "value": 50}]}],
   "texts": [{"layer": "offer", "words": "Half price", "start": 100, "end": 225, "minimum": 75}],
   "protected": [{"name": "logo spin", "start": 0, "end": 25}]}]}
