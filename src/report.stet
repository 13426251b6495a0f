// Puts a course into words.
import unicode
import ./course { Course }
import ./geometry { Point }

// Names the direction of a step as on a compass, with north at the top of the map. Every slanted
// step has two letters, since obstacles run either straight or along the characters' diagonals.
fn compass(step: Point) -> Text {
  north_south = if step.y < 0 { "N" } else if step.y > 0 { "S" } else { "" }
  east_west = if step.x < 0 { "W" } else if step.x > 0 { "E" } else { "" }
  "{north_south}{east_west}"
}

pub fn describe(course: Course) -> Text {
  var rows: List<List<Text>> = [["No", "Obstacle", "From"]]
  for at, visit in course.visits {
    way_in = course.way_in(visit)
    rows.push([
      "{at + 1}",
      course.obstacles[visit.obstacle].kind.name,
      compass(way_in.gate.minus(way_in.point)),
    ])
  }

  unicode.format_table(rows, [:right])
}
