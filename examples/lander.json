{
  "cell_size": 500,
  "max_tilt": {"rise": 176, "run": 1000},
  "belly_height": 450,
  "min_clearance": 150,
  "belly": [[-1, -1], [1, -1], [1, 1], [-1, 1]],
  "headings": [
    {"name": "0", "feet": [[0, -3], [3, 0], [0, 3], [-3, 0]]},
    {
      "name": "45",
      "feet": [[2, -2], [2, 2], [-2, 2], [-2, -2]],
      "belly": [[0, -2], [2, 0], [0, 2], [-2, 0]]
    }
  ]
}
