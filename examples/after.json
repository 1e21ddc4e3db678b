{
  "marks": [
    {"name": "tack 1", "at": [2.361, 33.068]},
    {"name": "tack 2", "at": [25.196, 33.069]},
    {"name": "tack 3", "at": [25.194, 2.362]},
    {"name": "signature", "at": [3.546, 3.939]}
  ],
  "cracks": [
    {"id": "K1", "points": [[7.09, 29.209], [5.512, 29.052], [4.327, 29.523]]},
    {"id": "K2", "points": [[11.808, 17.722], [12.996, 17.326], [13.311, 17.201], [14.958, 16.143]]},
    {"id": "K3", "points": [[5.908, 9.847], [6.697, 8.263], [6.615, 6.695], [6.732, 6.138]]},
    {"id": "K4", "points": [[22.441, 31.885], [23.43, 31.028]]},
    {"id": "K5", "points": [[15.749, 9.053], [16.225, 8.623], [16.934, 8.508]]}
  ],
  "losses": [
    {"id": "P1", "outline": [[19.685, 5.904], [20.001, 5.944], [20.232, 5.785], [20.201, 5.506], [19.758, 5.592]]},
    {"id": "P2", "outline": [[13.777, 31.496], [13.937, 31.494], [13.904, 31.335]]}
  ]
}
