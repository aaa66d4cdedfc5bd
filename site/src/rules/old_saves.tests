// A course reads back as it was saved, whichever version wrote it.
import ./fixtures { at, level_course, monday }
import ./plan { Plan }

test "a saved plan comes back the same" {
  plan = Plan.of(level_course(2), monday)
  expect Plan.of(json.decode<Course>(json.encode(plan.course)), monday) == plan
}

// A version 1 backup, from before there were tournaments or printed days.
const first_backup = concat([
  `{"name":"A","greens":[{"name":"","ground":{"corners":[{"x":0,"y":0},{"x":2400,"y":0},`,
  `{"x":2400,"y":3000},{"x":0,"y":3000}],"is_rounded":false,"heights":[`,
  `{"spot":{"x":0,"y":0},"height":0},{"spot":{"x":300,"y":0},"height":0},`,
  `{"spot":{"x":0,"y":300},"height":0}]},"exit":{"x":2400,"y":1500},"areas":[{"name":"Final",`,
  `"purpose":"tournament","center":{"x":1800,"y":2000},"radius":3,"last_day":20836}],`,
  `"holes":[{"day":20822,"place":{"spot":{"x":500,"y":800},"paces":{"on":8,"across":5,`,
  `"edge":"left"},"zone":{"depth":"front","side":"left"}},"origin":"by_hand"}]}],`,
  `"policy":{"edge_margin":4,"max_slope":30,"gentle_radius":1,"rest_days":10,"rest_radius":3,`,
  `"wear_limit":100,"rounds":[70,110,120,110,140,190,170]},"seed":0}`,
])

test "a backup in the oldest form is read, with nothing lost" {
  course = json.decode<Course>(first_backup)
  expect json.encode(course)
      .replace(`"stet_version":2,`, "")
      .replace(`,"tournaments":[],"printouts":[]`, "").bytes
    == first_backup
  expect Plan.of(course, monday).holes_on(monday)[0].place.spot == at(5, 8)
}
