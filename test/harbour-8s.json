{
  "fps": 25,
  "timelines": [
    {
      "name": "harbour",
      "frames": 200,
      "tracks": [
        {
          "layer": "sky",
          "property": "x",
          "keyframes": [
            {
              "frame": 0,
              "value": 0.000,
              "ease": "linear"
            },
            {
              "frame": 200,
              "value": -30.000,
              "ease": "linear"
            }
          ]
        },
        {
          "layer": "cloud",
          "property": "x",
          "keyframes": [
            {
              "frame": 0,
              "value": 0.000,
              "ease": "linear"
            },
            {
              "frame": 200,
              "value": 36.000,
              "ease": "linear"
            }
          ]
        },
        {
          "layer": "boat",
          "property": "y",
          "keyframes": [
            {
              "frame": 0,
              "value": 10.000,
              "ease": "linear"
            },
            {
              "frame": 49,
              "value": 10.980,
              "ease": "hold"
            },
            {
              "frame": 50,
              "value": 10.000,
              "ease": "linear"
            },
            {
              "frame": 200,
              "value": 4.000,
              "ease": "linear"
            }
          ]
        },
        {
          "layer": "glow",
          "property": "opacity",
          "keyframes": [
            {
              "frame": 0,
              "value": 0.000,
              "ease": {
                "bezier": [
                  0.000,
                  0.240
                ]
              }
            },
            {
              "frame": 49,
              "value": 0.720,
              "ease": "hold"
            },
            {
              "frame": 50,
              "value": 6.750,
              "ease": {
                "bezier": [
                  8.250,
                  10.000
                ]
              }
            },
            {
              "frame": 100,
              "value": 12.000,
              "ease": "linear"
            }
          ]
        }
      ],
      "clips": [
        {
          "layer": "back",
          "clip": "photo",
          "start": 25
        }
      ],
      "texts": [],
      "protected": []
    },
    {
      "name": "photo",
      "frames": 50,
      "tracks": [
        {
          "layer": "photo",
          "property": "scale",
          "keyframes": [
            {
              "frame": 0,
              "value": 100.000,
              "ease": "linear"
            },
            {
              "frame": 50,
              "value": 106.000,
              "ease": "linear"
            }
          ]
        }
      ],
      "clips": [],
      "texts": [],
      "protected": []
    }
  ],
  "optional": [
    {
      "name": "offer",
      "start": 125,
      "end": 175
    }
  ]
}
