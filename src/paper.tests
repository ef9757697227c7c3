import ./helpers { crease, half }

// Describes the layers from top to bottom, by column, row, upper side and head.
fn pile(steps: [Step]) -> Text {
  fold_sheet(steps).layers
    .map(
      layer => "{layer.cell.column},{layer.cell.row} {layer.pose.up.name} {layer.pose.head.name}"
    )
    .join("; ")
}

test "one fold" {
  expect pile([]) == "0,0 front top"
  expect pile([half(:left)]) == "0,0 back top; 1,0 front top"
  expect pile([half(:left, :under)]) == "1,0 front top; 0,0 back top"
  expect pile([half(:right)]) == "1,0 back top; 0,0 front top"
  expect pile([half(:top)]) == "0,0 back bottom; 0,1 front top"
  expect pile([half(:bottom)]) == "0,1 back bottom; 0,0 front top"
}

test "a second fold reverses the layers of its flap" {
  expect pile([half(:top), half(:left)])
    == "0,1 back top; 0,0 front bottom; 1,0 back bottom; 1,1 front top"
}

test "a letter fold, a zigzag, and a flap that overhangs" {
  expect pile([crease(:left, 1, 3), half(:right)]) == "2,0 back top; 0,0 back top; 1,0 front top"
  expect pile([crease(:left, 1, 3), half(:right, :under)])
    == "0,0 back top; 1,0 front top; 2,0 back top"
  expect pile([crease(:left, 2, 3), half(:right)]) == "0,0 front top; 1,0 back top; 2,0 front top"
}

test "turning and flipping" {
  expect pile([:turn_clockwise]) == "0,0 front left"
  expect pile([:turn_counterclockwise]) == "0,0 front right"
  expect pile([:flip, :turn_clockwise]) == "0,0 back right"
  expect pile([half(:left), :flip]) == "1,0 back top; 0,0 front top"
  expect pile([:turn_clockwise, half(:left)]) == "0,1 back left; 0,0 front left"
}

test "the sheet's size follows from the folds" {
  expect fold_sheet([half(:left), half(:top), half(:left)]).grid == Grid { columns: 4, rows: 2 }
  expect fold_sheet([crease(:top, 1, 3), half(:top), :turn_clockwise, half(:top)]).grid
    == Grid { columns: 2, rows: 3 }
}

test "a crease can't run through a page" {
  expect fold_sheet([half(:top), crease(:left, 1, 3)]) fails :crease_crosses_page(1)
  expect fold_sheet([crease(:left, 1, 4), half(:left)]) fails :crease_crosses_page(0)
}

test "the largest sheet" {
  expect fold_sheet(List.filled(10, half(:left))).layers.size == max_leaves
  expect fold_sheet(List.filled(11, half(:left))) fails :too_many_leaves(0)
  expect fold_sheet([half(:top)] + List.filled(10, half(:left))) fails :too_many_leaves(0)
}
