import ./direction { direction_controls }

test "a text has room for its limit of characters, and as many direction controls" {
  for control in direction_controls {
    expect fits("語語語{control}", 3) and fits("語{control}".repeat(3), 3)
    expect not fits("語語語語{control}", 3) and not fits("語語語{control.repeat(4)}", 3)
  }
}
