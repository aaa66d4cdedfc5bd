// Every green in small, with its hole for the chosen day.
import ../drawing/frame { Frame }
import ../planner
import ../rules/green { Green, Hole }
import ../selection
import ../wording
import ./warning_mark { WarningMark }

pub view Rail() {
  <div class="rail" role="group" aria-label="Greens">
    for index, green in planner.plan.course.greens key index {
      hole = green.hole_on(selection.day) else continue
      <Thumbnail index={index} green={green} hole={hole}/>
    }
  </div>
}

view Thumbnail(index: Size, green: Green, hole: Hole) {
  live frame = Frame.around(green.ground.outline, border: 1)

  <button
    class="plain thumbnail"
    aria-label="Green {index + 1}"
    aria-pressed={index == selection.index}
    on.click={selection.choose_green(index)}
  >
    <b>"{index + 1}"</b>
    <svg viewBox="0 0 1000 1000" aria-hidden="true">
      <path d={@frame.edge_of(green.ground.outline)}/>
      <circle cx={@frame.x(hole.place.spot.x)} cy={@frame.y(hole.place.spot.y)} r="72"/>
    </svg>
    <small>{wording.short_paces(hole.place.paces)}</small>
    if selection.unfair_greens.has(index) { <WarningMark label="Not fair">"!"</WarningMark> }
  </button>
}
