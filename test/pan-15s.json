{
  "fps": 25,
  "timelines": [
    {
      "name": "ad",
      "frames": 375,
      "tracks": [
        {
          "layer": "sky",
          "property": "x",
          "keyframes": [
            {
              "frame": 0,
              "value": 0.000,
              "ease": "linear"
            },
            {
              "frame": 100,
              "value": -2.000,
              "ease": "linear"
            },
            {
              "frame": 125,
              "value": -3.000,
              "ease": "linear"
            },
            {
              "frame": 375,
              "value": -8.000,
              "ease": "linear"
            }
          ]
        }
      ],
      "clips": [
        {
          "layer": "a",
          "clip": "logo",
          "start": 100
        }
      ],
      "texts": [],
      "protected": []
    },
    {
      "name": "logo",
      "frames": 75,
      "tracks": [],
      "clips": [],
      "texts": [],
      "protected": [
        {
          "name": "spin",
          "start": 0,
          "end": 25
        }
      ]
    }
  ]
}
