// The chosen green, with its flags for the week to drag.
import ../changes
import ../drawing/frame { Frame }
import ../planner
import ../rules/fairness { is_holding }
import ../rules/geometry { Point }
import ../rules/green { Hole }
import ../rules/policy { is_in_week }
import ../selection
import ./area_mark { AreaMark }
import ./board { Board, Grip }
import ./flag_marks { DayMark, Flag, PaceLines }
import ./layers { HeldTurf, Shading }
import ./survey_marks { ExitMark }
import ./turf { Turf }

pub view FlagMap(edit landing: Hole?) {
  live ground = selection.green.ground
  live frame = Frame.around(@ground.outline)
  live shown = @landing else selection.hole
  live others = selection.green.holes.filter(hole => is_shown_beside(hole))

  var grip: Grip? = none

  // Where a finger is on bare turf. It's only known to be a tap, and not a swipe, once it's lifted.
  var tapped: Point? = none

  // A press picks up a flag, or else brings the chosen day's flag to that part of the green.
  fn press(point: Point, may_scroll: Bool) {
    nearest = @others
      .filter(hole => hole.day >= planner.plan.today)
      .min_by(hole => hole.place.spot.distance_squared(point))
    if is_on_flag(point) {
      @grip = Grip { pressed: point, origin: selection.hole.place.spot }
    } else if nearest is some(hole) and @frame.is_on(hole.place.spot, point) {
      @grip = Grip { pressed: point, origin: hole.place.spot }
      selection.choose_day(hole.day)
    } else if @ground.outline.contains(point) {
      if may_scroll { @tapped = point } else { bring_flag_to(point) }
    }
  }

  fn bring_flag_to(point: Point) {
    @grip = Grip { pressed: point, origin: point }
    drag(point)
  }

  // The cloth and the pole can be held, as well as the cup.
  fn is_on_flag(point: Point) -> Bool {
    cup = selection.hole.place.spot
    (right, up) = (@frame.length(point.x - cup.x), @frame.length(point.y - cup.y))
    @frame.is_on(cup, point)
      or (-14.0 <= right <= 66.0 and 52.0 <= up <= 98.0)
      or (right.abs() <= 14.0 and 0.0 <= up <= 98.0)
  }

  fn drag(point: Point) {
    place = @ground.place_nearest((@grip else return).moved_to(point))
    @landing = if place == selection.hole.place {
      none
    } else {
      Hole { day: selection.day, place, origin: planner.plan.origin_by_hand(selection.day) }
    }
  }

  fn drop() {
    if @tapped is some(point) { bring_flag_to(point) }
    if @landing is some(hole) and hole.day == selection.day { changes.place_flag(hole.place.spot) }
    let_go()
  }

  fn let_go() { (@grip, @tapped, @landing) = (none, none, none) }

  fn step(across: Int, on_paces: Int) {
    place = @ground.place_beside(selection.hole.place.spot, across, on_paces) else return
    changes.place_flag(place.spot)
  }

  <Board
    frame={@frame}
    label="Green {selection.index + 1}. The arrow keys move its {if selection.tournament is none { "flag" } else { "pin" }}."
    has_picked_up={@grip is not none}
    on.press={press(value.point, value.may_scroll)}
    on.drag={drag(value)}
    on.drop={drop()}
    on.abandon={let_go()}
    on.step={step(value.0, value.1)}
  >
    <g class="backdrop">
      <Turf ground={@ground} frame={@frame}><Shading frame={@frame}/></Turf>
      <HeldTurf frame={@frame}/>
      for i, area in selection.green.areas if area.last_day >= selection.day key i {
        <AreaMark frame={@frame} area={area}/>
      }
      <ExitMark frame={@frame} outline={@ground.outline} exit={selection.green.exit}/>
      <text class="title" x="30" y="62">
        "{selection.index + 1}" <tspan dx="14">{selection.green.name}</tspan>
      </text>
      <PaceLines frame={@frame} place={@shown.place}/>
      for hole in @others key hole.day {
        <DayMark frame={@frame} hole={hole}/>
      }
    </g>

    // Picking up another day's mark redraws the backdrop, and the board can't stop a finger from
    // scrolling once the element that it landed on has gone. These handles stay.
    for hole in selection.green.holes
        if hole.day == selection.day or is_shown_beside(hole)
        key hole.day {
      <circle class="handle" r="24" transform="translate({@frame.pair(hole.place.spot)})"/>
    }
    <Flag frame={@frame} hole={@shown}/>
  </Board>
}

// A day of the week is shown with the others. A round is shown with its other rounds, and with any
// later pin that it could spoil.
fn is_shown_beside(hole: Hole) -> Bool {
  (day, today) = (selection.day, planner.plan.today)
  if hole.day == day { return false }
  if is_in_week(day, today) and is_in_week(hole.day, today) { return true }
  selection.tournament is some(tournament)
    and (tournament.has_round_on(hole.day) or is_holding(hole, planner.policy, day))
}
