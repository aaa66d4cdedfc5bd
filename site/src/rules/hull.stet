// A string that's pulled tight round some points.
import ./geometry { Length, Point, Segment }

// The edges run counterclockwise, so the inside is on the left of each.
pub type Hull { edges: List<Segment> }

pub fn Hull.around(points: [Point]) -> Hull {
  from_left = points.sorted_by(point => (point.x, point.y))
  Hull { edges: side_along(from_left) + side_along(from_left.reversed()) }
}

// Runs the string from the first point to the last, with all the others on its left.
fn side_along(points: [Point]) -> List<Segment> {
  var edges = List<Segment>()
  for i in 1..points.size {
    var edge = Segment { from: points[i - 1], to: points[i] }
    while edges.last() is some(last) and last.turn_to(edge.to) <= 0 {
      edge.from = last.from
      edges.pop()
    }

    edges.push(edge)
  }

  edges
}

// Whether a point is inside the string, or no more than `distance` outside it.
pub fn Hull.reaches(self, point: Point, distance: Length) -> Bool {
  (not @edges.is_empty() and @edges.all(edge => edge.turn_to(point) > 0))
    or @edges.any(edge => edge.distance_squared(point) <= distance * distance)
}
