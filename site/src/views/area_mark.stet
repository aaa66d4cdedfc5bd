// An area that's kept free of holes, as it's drawn on a map.
import ../drawing/frame { Frame }
import ../rules/geometry { pace }
import ../rules/green { Area }
import ../wording

pub view AreaMark(frame: Frame, area: Area, is_chosen: Bool = false) {
  radius = frame.length(area.radius * pace)

  <g
    class="area {area.purpose.name}"
    class.chosen={is_chosen}
    transform="translate({frame.pair(area.center)})"
  >
    <circle r={radius}/>
    <text y={-radius - 9.0}>"{area.name}, to {wording.month_and_day(area.last_day)}"</text>
  </g>
}
