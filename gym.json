{
  "plates": [
    {"weight": 25, "count": 2},
    {"weight": 20, "count": 6},
    {"weight": 15, "count": 4},
    {"weight": 10, "count": 8},
    {"weight": 5, "count": 8},
    {"weight": 2.5, "count": 6},
    {"weight": 1.25, "count": 4}
  ],
  "stations": [
    {"name": "rack1", "bar": 20},
    {"name": "rack2", "bar": 20},
    {"name": "rack3", "bar": 15}
  ]
}
