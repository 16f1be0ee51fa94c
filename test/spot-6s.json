{
  "fps": 25,
  "timelines": [
    {
      "name": "spot",
      "frames": 150,
      "tracks": [
        {
          "layer": "sky",
          "property": "x",
          "keyframes": [
            {
              "frame": 25,
              "value": 0.000,
              "ease": "linear"
            },
            {
              "frame": 36,
              "value": -2.400,
              "ease": "hold"
            },
            {
              "frame": 37,
              "value": -15.000,
              "ease": "linear"
            },
            {
              "frame": 114,
              "value": -30.000,
              "ease": "linear"
            }
          ]
        },
        {
          "layer": "price",
          "property": "scale",
          "keyframes": [
            {
              "frame": 37,
              "value": 0.000,
              "ease": "linear"
            },
            {
              "frame": 57,
              "value": 100.000,
              "ease": "linear"
            }
          ]
        }
      ],
      "clips": [
        {
          "layer": "open",
          "clip": "logo",
          "start": 0
        },
        {
          "layer": "close",
          "clip": "logo~2",
          "start": 114
        }
      ],
      "texts": [
        {
          "layer": "legal",
          "words": "Terms apply",
          "start": 37,
          "end": 114,
          "minimum": 75
        },
        {
          "layer": "price",
          "words": "2 for 1",
          "start": 57,
          "end": 114,
          "minimum": 40
        }
      ],
      "protected": []
    },
    {
      "name": "logo",
      "frames": 37,
      "tracks": [
        {
          "layer": "mark",
          "property": "rotation",
          "keyframes": [
            {
              "frame": 0,
              "value": 0.000,
              "ease": "linear"
            },
            {
              "frame": 25,
              "value": 360.000,
              "ease": "linear"
            }
          ]
        }
      ],
      "clips": [],
      "texts": [],
      "protected": [
        {
          "name": "spin",
          "start": 0,
          "end": 25
        }
      ]
    },
    {
      "name": "logo~2",
      "frames": 36,
      "tracks": [
        {
          "layer": "mark",
          "property": "rotation",
          "keyframes": [
            {
              "frame": 0,
              "value": 0.000,
              "ease": "linear"
            },
            {
              "frame": 25,
              "value": 360.000,
              "ease": "linear"
            }
          ]
        }
      ],
      "clips": [],
      "texts": [],
      "protected": [
        {
          "name": "spin",
          "start": 0,
          "end": 25
        }
      ]
    }
  ],
  "optional": [
    {
      "name": "opening",
      "start": 0,
      "end": 37
    }
  ]
}
