import ./screens { small_screen, trusted_screen }

test "zooming in shows one trip's raw and corrected figures" {
  expect small_screen((66, 16)).after("j+").lines()[1..9].join("\n") == """
    Mon  2 Mar 07:40                raw        corrected
    Stop                   on  off load     on  off load
    Whole trip            100   90          95   95
     1 Depot               60    0   60     57    0   57  ███████████·
     2 Mill                 5   35   30      5   37   25  █████·
     3 Market              25    0   55     24    0   49  █████████··
     4 School              10    5   60      9    5   53  ██████████··
     5 Quay                 0   50   10      0   53    0  ··
    """
}

test "a trip's sheet marks a negative raw load, a changed figure and a stop that wasn't served" {
  expect small_screen().after("G+").style_of(5, "-6") == palette.warning
  expect small_screen().after("j+").style_of(4, "57") == palette.changed
  expect small_screen().after("Gk+").lines()[7] == " 4 School              not served"
}

test "c and one trip's figures follow the trusted ons" {
  expect trusted_screen().after("c").lines()[20].starts_with("52 aboard")
  expect trusted_screen().after("c").lines()[23] == "Crowded stretch 1 of 2"
  for (typed, offs) in [
    ("c+", [0, 0, 21, 31]),
    ("j+", [0, 9, 16, 25]),
    ("jj+", [0, 10, 14, 16]),
    ("jjj+", [0, 8, 7, 10]),
  ] {
    lines = trusted_screen().after(typed).lines()
    expect lines[4..8].filter_map(line => line[42..47].trim().to_int()) == offs
  }
}
