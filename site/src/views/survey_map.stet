// The chosen green, with its outline, its spot heights and its exit to drag.
import ../changes
import ../drawing/frame { Frame }
import ../rules/geometry { Point, pace }
import ../rules/survey { Survey }
import ../selection
import ../surveying { Part, resurvey_or_warn }
import ./board { Board, Grip }
import ./layers { SlopeShading }
import ./survey_marks { CornerMark, ExitMark, Graticule, HeightMark, MidpointMark, exit_handle }
import ./turf { Turf }

// A point's drag works on a draft of the survey, which isn't checked until it's dropped.
type Drag = point(grip: Grip, at: Point, draft: Survey) | exit(Point) | new_height(Point)

pub view SurveyMap(part: Part, edit chosen: Point?) {
  live ground = selection.green.ground
  live frame = Frame.around(@ground.outline)

  var held: Drag? = none

  live shown = if @held is some(:point(_, _, draft)) { copy draft } else { copy @ground.survey }
  live marked = if @held is some(:point(_, at, _)) { some(at) } else { @chosen }
  live exit = if @held is some(:exit(point)) { point } else { selection.green.exit }

  // Handles can be closer together than a finger is wide, so the nearest one wins.
  fn handle_at(pointer: Point) -> Point? {
    var handles = part.points(@ground.survey)
    if part == :outline {
      handles += @ground.survey.midpoints() + [exit_handle(@exit, @ground.outline, @frame)]
    }

    nearest = try handles.min_by(handle => handle.distance_squared(pointer))
    if @frame.is_on(nearest, pointer) { nearest } else { none }
  }

  fn press(pointer: Point) {
    handle = handle_at(pointer) else {
      if part == :heights { @held = :new_height(to_tenths(pointer)) }
      return
    }

    var draft = copy @ground.survey
    if part.points(draft).has(handle) {
      @held = :point(Grip { pressed: pointer, origin: handle }, handle, draft)
    } else if draft.midpoints().find(handle) is some(index) {
      corner = to_tenths(handle)
      draft.corners.insert(index + 1, corner)
      @held = :point(Grip { pressed: pointer, origin: corner }, corner, draft)
    } else {
      @held = :exit(@exit)
    }
  }

  fn drag(pointer: Point) {
    match copy @held {
      some(:point(grip, at, draft)) => {
        to = to_tenths(grip.moved_to(pointer))

        // Two points at one spot couldn't be told apart again.
        if part.points(draft).has(to) { return }
        var moved = copy draft
        part.move_point(edit moved, at, to)
        @held = :point(grip, to, moved)
      }
      some(:exit(_)) => @held = :exit(@ground.outline.edge_point_nearest(pointer))
      some(:new_height(_)) | none => {}
    }
  }

  fn drop() {
    match replace(edit @held, none) {
      some(:point(_, at, draft)) => if resurvey_or_warn(survey => survey = draft) { @chosen = at }
      some(:exit(point)) => changes.set_exit(point)
      some(:new_height(point)) => {
        @chosen = point
        Window.focus("height")
      }
      none => @chosen = none
    }
  }

  fn step(across: Int, on_paces: Int) {
    from = @chosen else return
    to = from.shifted(across * pace / 2, on_paces * pace / 2)
    if resurvey_or_warn(survey => part.move_point(edit survey, from, to)) { @chosen = to }
  }

  <Board
    frame={@frame}
    label="Green {selection.index + 1}. The arrow keys move the chosen point."
    has_picked_up={@held is some(:point(..) | :exit(_))}
    on.press={press(value.point)}
    on.drag={drag(value)}
    on.drop={drop()}
    on.abandon={@held = none}
    on.step={step(value.0, value.1)}
  >
    <Turf ground={@ground} frame={@frame}><SlopeShading frame={@frame}/></Turf>
    <Graticule frame={@frame}/>
    if part == :outline {
      if @held is some(:point(..)) {
        <path class="draft" d={@frame.polygon(@shown.edge_points())}/>
      }
      <g class="movable"><ExitMark frame={@frame} outline={@ground.outline} exit={@exit}/></g>
      for i, point in @shown.midpoints() key i { <MidpointMark frame={@frame} point={point}/> }
      for i, corner in @shown.corners key i { <CornerMark frame={@frame} corner={corner}/> }
    } else {
      for i, reading in @shown.heights key i { <HeightMark frame={@frame} reading={reading}/> }
    }
    if @marked is some(point) and (part == :heights or @shown.corners.has(point)) {
      <circle class="chosen" r="17" transform="translate({@frame.pair(point)})"/>
    }
  </Board>
}

fn to_tenths(point: Point) -> Point {
  Point.nearest_to((F64(point.x) / 10.0).round() * 10.0, (F64(point.y) / 10.0).round() * 10.0)
}
