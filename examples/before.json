{
  "canvas": {"top_left": [0, 0], "bottom_right": [600, 800], "width_mm": 600},
  "tolerance_mm": 0.5,
  "marks": [
    {"name": "tack 1", "at": [10, 10]},
    {"name": "tack 2", "at": [590, 10]},
    {"name": "tack 3", "at": [590, 790]},
    {"name": "signature", "at": [40, 750]}
  ],
  "not_examined": [[[480, 0], [600, 0], [600, 120], [480, 120]]],
  "cracks": [
    {"id": "c1", "points": [[60, 100], [90, 112], [130, 108]]},
    {"id": "c2", "points": [[250, 400], [280, 410]]},
    {"id": "c3", "points": [[288, 413], [330, 440]]},
    {"id": "c4", "points": [[100, 600], [120, 640], [118, 680]]},
    {"id": "c5", "points": [[500, 400], [512, 409]]}
  ],
  "losses": [
    {"id": "l1", "outline": [[450, 700], [458, 699], [460, 706], [452, 708]]},
    {"id": "l2", "outline": [[300, 50], [304, 50], [303, 54]]}
  ]
}
