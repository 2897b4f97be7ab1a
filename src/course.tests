test "stretches are laid end to end, with shade before and after" {
  course = Course.new([sand(2, 5), scorching(1, -3)])
  expect course.length() == 3
  expect [-5, 0, 1, 2, 3, 9].map(column => course.height(column)) == [0, 0, 5, 10, 7, 7]
  expect [-1, 0, 1, 2, 3].map(column => course.ground(column).slope) == [0, 5, 5, -3, 0]
  expect [-1, 1, 2, 3].map(column => course.ground(column).surface)
    == [:shade, :sand, :scorching, :shade]
}

test "a position just short of the start is still in the shade" {
  course = Course.new([sand(1)])
  expect [-1, 0, 9, 10].map(position => course.ground_under(position).surface)
    == [:shade, :sand, :sand, :shade]
}

test "the shade of a bush is level, so a snake can rest there" {
  expect Course.new([sand(1, 5), shade(1)]).ground(1) == Ground { slope: 0, surface: :shade }
}
