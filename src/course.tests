import ./helpers { entries }

test "the numbers give the order, and their places give the sides" {
  expect entries("| 2    1 |") == [(1, 16, 0), (0, 2, 0)]
  expect entries("   1\n---") == [(0, 2, 0)]
  expect entries("---\n1") == [(0, 2, 4)]
  expect entries("1 /") == [(0, 2, -1)]
  expect entries("\\\n1") == [(0, -2, 1)]
  expect entries("#### 1") == [(0, 8, 0)]
  expect entries(" ooo\no   o\no   o\n    1") == [(0, 8, 12)]
}

test "an obstacle that's used more than once has a side for each visit" {
  expect entries("1,3 | 2") == [(0, 6, 0), (0, 10, 0), (0, 6, 0)]
  expect entries("2 ooooo 1") == [(0, 14, 0), (0, 2, 0)]
}
