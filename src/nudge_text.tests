import ./samples { small_grid }

fn words(columns: Int, rows: Int, degrees: Int) -> Text {
  sentence(9, 4, 0, legs_of(Move { columns, rows, degrees }, small_grid))
    .trim_prefix("Short cells 9 → 4 by nudging No. 1: ")
}

test words {
  -1, 0, 0  => `10" east`
  2, 0, 0   => `20" west`
  0, -3, 0  => `30" north`
  0, 12, 0  => `120" south`
  0, 0, 1   => "turn 1°"
  0, 0, -5  => "turn -5°"
  1, -2, 2  => `10" west, 20" north, turn 2°`
  -4, 3, -1 => `40" east, 30" south, turn -1°`
}
