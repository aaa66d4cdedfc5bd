// The day's sheet, for whoever cuts the holes and for the players.
import icons { Icon }
import locale
import ../changes
import ../commands
import ../drawing/frame { Frame }
import ../planner
import ../rules/geometry { pace }
import ../rules/green { Green, Hole }
import ../selection
import ../wording
import ./day_strip { DayStrip }
import ./flag_marks { pace_path }

pub view Sheet() {
  live unfair = selection.unfair_greens.map(index => "{index + 1}")
  live noun = if selection.tournament is none { "hole" } else { "pin" }

  <div class="desk">
    <div class="controls">
      <DayStrip/>
      <button class="primary" on.click={commands.print_sheet()}>
        <Icon name={icons.printer}/>"Print"
      </button>
    </div>
    if planner.plan.is_printed(selection.day) { <FixedNote/> }
    if not @unfair.is_empty() {
      <p class="alert danger" role="alert">
        if @unfair.size == 1 {
          "The {@noun} on green {locale.list(@unfair)} isn't fair."
        } else {
          "The {@noun}s on greens {locale.list(@unfair)} aren't fair."
        }
      </p>
    }
    <article class="paper light" aria-label="Sheet">
      <header>
        <h2>{planner.plan.course.name}</h2>
        <p>{wording.full_date(selection.day)}</p>
        if selection.tournament is some(tournament) {
          <p class="round">
            <span>{tournament.name}</span>" "<b>{wording.round(tournament, selection.day)}</b>
          </p>
        }
      </header>
      <ol>
        for index, green in planner.plan.course.greens key index {
          hole = green.hole_on(selection.day) else continue
          <Entry
            number={index + 1}
            green={green}
            hole={hole}
            is_fair={not selection.unfair_greens.has(Size(index))}
          />
        }
      </ol>
      <footer>
        "Start level with the very front of the green, and pace straight on along the line of play. Then pace in from the outermost left (L) or right (R) edge. A pace is one yard."
      </footer>
    </article>
  </div>
}

view FixedNote() {
  live changed = planner.plan.greens_not_as_printed(selection.day).map(index => "{index + 1}")

  <div id="fixed" class="alert fixed" class.warning={not @changed.is_empty()}>
    <p role="status">
      "This day is fixed, since its sheet has been printed."
      if @changed.size == 1 {
        " Green {locale.list(@changed)} has changed since then, so print again."
      } else if @changed.size > 1 {
        " Greens {locale.list(@changed)} have changed since then, so print again."
      }
    </p>
    <button on.click={changes.release_day()}>"Release the day"</button>
  </div>
}

view Entry(number: Int, green: Green, hole: Hole, is_fair: Bool) {
  live outline = green.ground.outline
  live frame = Frame.around(@outline, border: 1)
  paces = hole.place.paces
  depth = (@outline.bounds.back - @outline.bounds.front + pace / 2) / pace
  front = @frame.y(@outline.bounds.front)

  <li>
    <h3><b>"{number}"</b>" {green.name}"</h3>
    <svg viewBox="0 0 1000 1000" aria-hidden="true">
      <path class="green" d={@frame.edge_of(@outline)}/>
      <path
        class="front"
        d="M{@frame.x(@outline.bounds.left)} {front}H{@frame.x(@outline.bounds.right)}"
      />
      <path class="walk" d={pace_path(@frame, hole.place)}/>
      <circle cx={@frame.x(hole.place.spot.x)} cy={@frame.y(hole.place.spot.y)} r="36"/>
    </svg>
    <div class="figures">
      <p class="on"><b>"{paces.on}"</b>" on"</p>
      <p class="across"><b>"{paces.across}"</b>" {paces.edge.letter}"</p>
      <small>"{depth} deep"</small>
      if not is_fair { <strong>"Not fair"</strong> }
    </div>
  </li>
}
