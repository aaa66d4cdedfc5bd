// The flags and markers that are drawn on the chosen green.
import ../drawing/frame { Frame }
import ../planner
import ../rules/fairness { is_marked }
import ../rules/geometry { pace }
import ../rules/green { Hole }
import ../rules/paces { Place }
import ../selection
import ../wording

pub view Flag(frame: Frame, hole: Hole) {
  <g
    class="flag"
    class.unfair={is_drawn_marked(hole)}
    transform="translate({frame.pair(hole.place.spot)})"
  >
    <circle class="halo" r="24"/>
    <circle class="cup" r="9"/>
    <path class="pole" d="M0 0v-92"/>
    <path class="cloth" d="M2 -92c20 -7 36 7 62 1v36c-26 6 -42 -8 -62 -1z"/>
    <text x="32" y="-66">"{selection.index + 1}"</text>
  </g>
}

pub view DayMark(frame: Frame, hole: Hole) {
  <g
    class="other-day"
    class.pin={hole.origin == :pin}
    class.unfair={is_drawn_marked(hole)}
    transform="translate({frame.pair(hole.place.spot)})"
  >
    <circle r="23"/>
    <text y="6">
      if selection.tournament is some(tournament) and tournament.has_round_on(hole.day) {
        "R{tournament.round_on(hole.day)}"
      } else {
        {wording.short_weekday(hole.day)}
      }
    </text>
  </g>
}

fn is_drawn_marked(hole: Hole) -> Bool {
  is_marked(selection.green_as_met_by(hole), planner.policy, hole)
}

// The two walks that find the hole: up from level with the front, and in from the side.
pub fn pace_path(frame: Frame, place: Place) -> Text {
  (front, side) = starts(frame, place)
  "M{frame.x(place.spot.x)} {front}V{frame.y(place.spot.y)}H{side}"
}

// These are found by retracing the paces, so the picture shows just what the figures say.
fn starts(frame: Frame, place: Place) -> (F64, F64) {
  across = if place.paces.edge == :left { -place.paces.across } else { place.paces.across }
  (frame.y(place.spot.y - place.paces.on * pace), frame.x(place.spot.x + across * pace))
}

pub view PaceLines(frame: Frame, place: Place) {
  (x, y) = (frame.x(place.spot.x), frame.y(place.spot.y))
  (front, side) = starts(frame, place)

  <g class="paces">
    <path d={pace_path(frame, place)}/>
    <path class="ends" d="M{x - 40.0} {front}h80M{side} {y - 14.0}v28"/>
    <text x={x} y={front + 34.0}>"{place.paces.on} on"</text>
    <text x={side + 38.0 * (side - x).sign()} y={y + 9.0}>
      "{place.paces.across}{place.paces.edge.letter}"
    </text>
  </g>
}
