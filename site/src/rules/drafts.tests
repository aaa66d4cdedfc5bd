// Printing and releasing a day, and what the other changes do to its paper.
import ./fixtures { at, final_area, ground_of, level, monday, oblong_green }
import ./green { Origin }
import ./paces { Paces, Place }
import ./steps { Step, after_step, level_pair, small_green }

// Each day's places, and which of them are marked as not fair.
fn sheets_of(plan: Plan) -> List<(List<Place>, List<Size>)> {
  plan.days().map(day => (plan.holes_on(day).map(hole => hole.place), plan.unfair_greens(day)))
}

test "whatever has been done, printing a day changes no position and no mark" (
  steps: [Step; 5],
  day: u8,
) {
  set_time_limit(120s)
  var plan = Plan.of(level_pair, monday)
  for step in steps { plan = after_step(plan, step) }
  expect sheets_of(after_step(plan, :print(day))) == sheets_of(plan)
}

test "on a tournament's day, printing leaves a flag in its area fair, and a stopgap there not" {
  area = final_area(at(12, 15), 15, monday)
  ends = [at(12, 0), at(12, 30)].map(center => Area { ..area, center })
  saved = Green { ..oblong_green(level()), areas: ends + [area] }
  plan = Plan.of(
    Course { name: "Open", greens: [fixtures.with_flag(saved, monday, at(12, 15)), saved] },
    monday,
  )
  printed = after_step(plan, :print(0))
  expect printed.holes_on(monday).map(hole => hole.origin) == [Origin.by_hand, Origin.printed]
  expect printed.unfair_greens(monday) == [1]
  expect after_step(printed, :release(0)) == plan
}

fn with_left_edge_at(x: F64, plan: Plan) -> Plan {
  var course = copy plan.course
  course.greens[0].set_ground(ground_of([at(x, 0), at(24, 0), at(24, 30), at(x, 30)], []))
  Plan.of(course, plan.today)
}

test "a new outline shifts a hole from where it was printed, and only new paces need printing" {
  green = fixtures.with_flag(oblong_green([]), monday, at(5, 8))
  shifted = with_left_edge_at(0.4, Plan.of(Course { name: "One", greens: [green] }, monday))
  printed = after_step(shifted, :print(0))

  // It was placed at 5, which is nearer to 4.7, but its cup was cut at 5.4.
  nudged = with_left_edge_at(0.7, printed)
  expect nudged.holes_on(monday)[0].place.spot == at(5.7, 8)
  expect nudged.days_to_print_again(printed).is_empty()
  expect with_left_edge_at(-1, printed).days_to_print_again(printed) == [monday]
  expect with_left_edge_at(-1, shifted).days_to_print_again(shifted).is_empty()
}

// These steps are the likeliest to lose track of the paper, so two in three are drawn from them.
type Upset = Step where it is :give_up(..) | :suggest_again(_) | :add_green | :remove_green(_)

test "whatever is done, a day stays printed until it's released, and its paper is remembered" (
  turns: [(Upset, Upset, Step); 3],
  has_two_greens: Bool,
) {
  set_time_limit(120s)
  var plan = Plan.of(
    Course { name: "Small", greens: List.filled(if has_two_greens { 2 } else { 1 }, small_green) },
    monday,
  )

  // Each green has a number that it keeps, and the paper has the paces for each number.
  var numbers = List.filled_by(plan.course.greens.size, i => i)
  var paper = Map<(Int, Int), Paces>()

  var steps: List<Step> = [:print(0), :print(1)]
  for (first, second, any_step) in turns { steps += [first, second, any_step] }
  for turn, step in steps {
    match step {
      :print(day) => for i, hole in plan.holes_on(plan.today + day % 7) {
        paper[(hole.day, numbers[i])] = hole.place.paces
      }
      :release(day) => paper.retain((key, _) => key.0 != plan.today + day % 7)
      :add_green => numbers.push(100 + turn)
      :remove_green(green) => if numbers.size > 1 { _ = numbers.remove(green % numbers.size) }
      else => {}
    }

    plan = after_step(plan, step)
    for day in plan.days() {
      expect plan.is_printed(day) == paper.any((key, _) => key.0 == day)
      named = plan.greens_not_as_printed(day)
      for i, hole in plan.holes_on(day) {
        expect named.has(Size(i)) == (paper.get((day, numbers[i])) != hole.place.paces)
      }
    }
  }
}

test "a sheet is forgotten once its cups are, and not before" {
  var plan = Plan.of(Course { name: "Small", greens: [small_green] }, monday)
  for day in monday..monday + 70 {
    plan = Plan.of(with_day_printed(Plan.of(plan.course, day), day), day)
  }

  expect plan.course.printouts.keys().sorted() == List.filled_by(57, i => monday + 13 + i)
}
