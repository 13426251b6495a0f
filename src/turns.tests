import ./helpers { listing }
import ./main { printed }

fn line(points: [(Int, Int)]) -> List<Point> { points.map(((x, y)) => Point { x, y }) }

fn turns(points: [(Int, Int)]) -> List<(Hand, Int)> {
  along(line(points)).map(made => (made.hand, made.degrees()))
}

test "left and right are the dog's own" {
  expect turns([(0, 0), (4, 0), (4, -4)]) == [(:left, 90)]
  expect turns([(4, 0), (0, 0), (0, -4)]) == [(:right, 90)]
  expect turns([(0, 0), (0, 4), (4, 8)]) == [(:left, 45)]
  expect turns([(0, 0), (4, 0), (2, 0)]) == [(:about, 180)]
}

test "a straight line has no turns, even if a point is repeated" {
  expect turns([(0, 0), (2, 0), (2, 0), (8, 0)]) == []
  expect turns([(0, 0), (2, 0), (2, 0), (2, 4)]) == [(:right, 90)]
}

test "bends to one side add up, and an S has two turns" {
  expect turns([(0, 0), (4, 0), (4, 4), (0, 4), (0, 2)]) == [(:right, 270)]
  expect turns([(0, 0), (4, 0), (8, 4), (12, 4)]) == [(:right, 45), (:left, 45)]
  expect overall(line([(0, 0), (4, 0), (8, 4), (12, 4)])) == none
  expect overall(line([(0, 0), (4, 0), (8, 4), (12, 4), (12, 0)]))
    == Turn { hand: :left, angle: 90 * degree }
}

// Takes each angle in tenths of a degree, and returns those that are felt in whole degrees.
fn felt_of(tenths: [(Hand, Int)]) -> List<(Hand, Int)> {
  felt(tenths.map(((hand, angle)) => Turn { hand, angle: angle * degree / 10 }))
    .map(made => (made.hand, made.degrees()))
}

test "a turn that rounds to 0° is left out, and then each sum is rounded once" {
  expect felt_of([(:right, 104), (:left, 4), (:right, 104)]) == [(:right, 21)]
  expect felt_of([(:right, 104), (:left, 5), (:right, 104)])
    == [(:right, 10), (:left, 1), (:right, 10)]
  expect felt_of([(:right, 4), (:left, 4), (:right, 4)]) == []
  expect felt_of([(:right, 103), (:left, 4), (:right, 4), (:left, 900)])
    == [(:right, 10), (:left, 90)]
}

test "two turns to one side are one, if the bend between them is too slight to show" {
  map = """
                                           |
                                           |
                                         2 |
                                           |
                         ##





    \\
     \\ 1
      \\
    """
  expect printed(map) == """
     1:                                         |
     2:                                         |
     3:                                   ....2.|
     4:                              .....      |
     5:                       ##.....
     6:                    .....
     7:               ....>
     8:         ......
     9:    .....
    10: ...
    11: .\\
    12: ..\\ 1
    13:    \\

    No  Obstacle  From  To next  Turns on the way
     1  jump      NE     24.5 m  right 207°
     2  jump      W      finish

    Length: 24.5 m
    Traps: none

    """
  expect listing(printed(map, mirror: true))[0][4] == "left 207°"
  expect listing(printed(map, reverse: true))[0][4] == "left 207°"
}
