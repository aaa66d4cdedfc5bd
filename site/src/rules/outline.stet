// The edge of a putting surface.
import ./geometry { Coordinate, Length, Point, Segment }

// The edges run round the green, and `bounds` is the smallest box that holds them.
pub type Outline { pub readonly edges: List<Segment>, pub readonly bounds: Bounds }
  claim every edge in @edges { @bounds.holds(edge.from) and @bounds.holds(edge.to) }
  claim any edge in @edges { @bounds.front == edge.from.y }
  claim any edge in @edges { @bounds.back == edge.from.y }

pub data Bounds { left: Coordinate, right: Coordinate, front: Coordinate, back: Coordinate }

spec fn Bounds.holds(self, point: Point) -> Bool {
  @left <= point.x <= @right and @front <= point.y <= @back
}

// Whether the edges join these corners in order, and the last to the first.
pub spec fn Outline.joins(self, corners: [Point]) -> Bool {
  @edges.size == corners.size and every i in 0..corners.size {
    @edges[i] == Segment { from: corners[i], to: corners[(i + 1) % corners.size] }
  }
}

// Joins the corners in order, and the last to the first. It gives none unless they enclose a single
// piece of ground.
pub fn Outline.through(corners: [Point]) -> Outline? {
  claim if result is some(outline) { outline.joins(corners) and is_untangled(outline.edges) }

  if corners.size < 3 { return none }
  edges = List.filled_by(corners.size, i => Segment {
    from: corners[i],
    to: corners[(i + 1) % corners.size],
  })

  if crosses_itself(edges) or edges.all(edge => edge.turn_to(corners[0]) == 0) { return none }

  (xs, ys) = (edges.map(edge => edge.from.x), edges.map(edge => edge.from.y))
  bounds = Bounds {
    left: try xs.min(),
    right: try xs.max(),
    front: try ys.min(),
    back: try ys.max(),
  }

  Outline { edges, bounds }
}

// No two edges meet, unless they're neighbors.
pub spec fn is_untangled(edges: [Segment]) -> Bool {
  every later in 0..edges.size {
    every earlier in 0..later {
      later - earlier == 1
        or later - earlier == edges.size - 1
        or not edges[earlier].meets(edges[later])
    }
  }
}

fn crosses_itself(edges: [Segment]) -> Bool {
  claim result == not is_untangled(edges)

  for later in 2..edges.size {
    // Neighbors share a corner, and the last edge is a neighbor of the first.
    first = if later == edges.size - 1 { 1 } else { 0 }
    if edges[first..later - 1].any(edge => edge.meets(edges[later])) { return true }
  }

  false
}

pub fn Outline.middle(self) -> Point {
  Point { x: (@bounds.left + @bounds.right) / 2, y: (@bounds.front + @bounds.back) / 2 }
}

// A point is inside if a walk from it to the right crosses the edge an odd number of times.
pub fn Outline.contains(self, point: Point) -> Bool {
  claim if result { @bounds.front <= point.y < @bounds.back }

  crossings = @edges.count(edge => {
    is_rising = edge.to.y > point.y
    (edge.from.y > point.y) != is_rising and (edge.turn_to(point) > 0) == is_rising
  })

  crossings % 2 == 1
}

pub fn Outline.is_clear_by(self, margin: Length, point: Point) -> Bool {
  claim result == every edge in @edges { edge.distance_squared(point) >= margin * margin }

  @edges.all(edge => edge.distance_squared(point) >= margin * margin)
}

// The distance to the nearest part of the edge, rounded down.
pub fn Outline.distance_to(self, point: Point) -> Int {
  claim never panics
  claim result >= 0 and every edge in @edges { edge.distance_squared(point) >= result * result }
  claim any edge in @edges { edge.distance_squared(point) < (result + 1) * (result + 1) }

  nearest =
    @edges.map(edge => edge.distance_squared(point)).min() else panic("an outline has edges")
  nearest.isqrt()
}

pub fn Outline.edge_point_nearest(self, point: Point) -> Point {
  edge = @edges.min_by(it => it.distance_squared(point)) else panic("an outline has edges")
  edge.point_nearest(point)
}

pub data Span { left: Int, right: Int }

// The outermost edges of the green, on the line that runs across it at `y`.
pub fn Outline.span_at(self, y: Coordinate) -> Span? {
  claim (result is none) == every edge in @edges { edge.x_at(y) is none }
  claim if result is some(span) {
    (any edge in @edges { edge.x_at(y) == span.left })
      and (any edge in @edges { edge.x_at(y) == span.right })
      and every edge in @edges {
        if edge.x_at(y) is some(x) { span.left <= x <= span.right }
      }
  }

  crossings = @edges.filter_map(edge => edge.x_at(y))
  Span { left: try crossings.min(), right: try crossings.max() }
}
