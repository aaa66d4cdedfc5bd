// The chosen green, with its areas to drag.
import ../changes
import ../drawing/frame { Frame }
import ../planner
import ../rules/geometry { Point, pace }
import ../rules/green { Area }
import ../selection
import ./area_mark { AreaMark }
import ./board { Board, Grip }
import ./flag_marks { DayMark }
import ./layers { SlopeShading }
import ./turf { Turf }

pub view AreaMap(edit chosen: Int) {
  live frame = Frame.around(selection.green.ground.outline)

  // The area that's being dragged, as it was when it was picked up.
  var held: (Area, Grip)? = none
  var landing: Point? = none

  fn press(point: Point) {
    // The nearest middle wins, so a small area can be reached inside a large one.
    under = selection.green.areas.filter(area => area.covers(planner.plan.today, point))
    area = under.min_by(it => it.center.distance_squared(point)) else return
    @chosen = selection.green.areas.find(area) else return
    @held = (area, Grip { pressed: point, origin: area.center })
  }

  fn drop() {
    if @held is some((area, _)) and @landing is some(center) { move_area(area, center) }
    (@held, @landing) = (none, none)
  }

  fn move_area(area: Area, center: Point) {
    moved = Area { ..area, center }
    changes.replace_area(area, moved)

    // Of two areas that were just alike, it's the first that has moved.
    @chosen = selection.green.areas.find(moved) else return
  }

  fn step(across: Int, on_paces: Int) {
    area = selection.green.areas.get(@chosen) else return
    move_area(copy area, @frame.keep_inside(area.center.shifted(across * pace, on_paces * pace)))
  }

  <Board
    frame={@frame}
    label="Green {selection.index + 1}. The arrow keys move the chosen area."
    has_picked_up={@held is not none}
    on.press={press(value.point)}
    on.drag={if @held is some((_, grip)) { @landing = @frame.keep_inside(grip.moved_to(value)) }}
    on.drop={drop()}
    on.abandon={(@held, @landing) = (none, none)}
    on.step={step(value.0, value.1)}
  >
    <Turf ground={selection.green.ground} frame={@frame}><SlopeShading frame={@frame}/></Turf>
    <g class="backdrop">
      for hole in selection.week key hole.day { <DayMark frame={@frame} hole={hole}/> }
    </g>
    for i, area in selection.green.areas if area.last_day >= planner.plan.today key i {
      center = if i == @chosen { @landing else area.center } else { area.center }
      <g class="movable">
        <AreaMark frame={@frame} area={Area { ..area, center }} is_chosen={i == @chosen}/>
      </g>
    }
  </Board>
}
