// The chosen green with its flags for the week.
import ../drawing/frame { Frame }
import ../planner
import ../rules/paces { Place }
import ../wording
import ./turf { Turf }

pub view FlagMap() {
  live frame = Frame.around(planner.green.ground.outline)

  <svg
    id="map"
    class="map"
    viewBox="0 0 1000 1000"
    role="img"
    aria-label="Plan of green {planner.index + 1}"
  >
    <Turf ground={planner.green.ground} frame={@frame}></Turf>
    for hole in planner.green.holes
        if hole.day >= planner.plan.today and hole.day != planner.day
        key hole.day {
      <g class="other-day" transform="translate({@frame.pair(hole.place.spot)})">
        <circle r="23"/>
        <text y="6">{wording.short_weekday(hole.day)}</text>
      </g>
    }
    <PaceLines frame={@frame} place={planner.hole.place}/>
    <g class="flag" transform="translate({@frame.pair(planner.hole.place.spot)})">
      <circle class="cup" r="9"/>
      <path class="pole" d="M0 0v-92"/>
      <path class="cloth" d="M2 -92c20 -7 36 7 62 1v36c-26 6 -42 -8 -62 -1z"/>
      <text x="32" y="-66">"{planner.index + 1}"</text>
    </g>
  </svg>
}

// The two walks that find the hole: up from level with the front, and in from the side.
view PaceLines(frame: Frame, place: Place) {
  (x, y) = (frame.x(place.spot.x), frame.y(place.spot.y))
  front = frame.y(place.spot.y - place.paces.on * 100)
  direction = if place.paces.edge == :left { -1.0 } else { 1.0 }
  side = x + direction * frame.length(place.paces.across * 100)

  <g class="paces">
    <path d="M{x} {front}V{y}H{side}"/>
    <path class="ends" d="M{x - 14.0} {front}h28M{side} {y - 14.0}v28"/>
    <text x={x} y={front + 34.0}>"{place.paces.on} on"</text>
    <text x={side + direction * 38.0} y={y + 9.0}>
      "{place.paces.across}{place.paces.edge.letter}"
    </text>
  </g>
}
