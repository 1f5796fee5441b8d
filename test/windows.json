{
  "widths": [320, 390, 420, 421, 480, 560, 561, 640, 667, 720, 933, 934, 983, 984, 1366],
  "heights": [240, 320, 375, 400, 480, 481, 600, 601, 760, 761]
}
