// The chosen hole's position, and what the checks make of it.
import icons { Icon }
import ../changes
import ../findings { Finding, findings, tournament_harmed }
import ../planner
import ../rules/green { Hole }
import ../selection
import ../wording
import ./paces_form { PacesForm }

pub view FlagPanel(hole: Hole) {
  live green = selection.green_as_met_by(hole)
  live found = findings(@green, planner.tournaments, planner.policy, hole)
  live is_fair = not @found.any(finding => finding.is_problem)
  live fairness = if @is_fair { "and fair" } else { "but not fair" }
  live is_printed = planner.plan.course.printed_paces(hole.day, selection.index) == hole.place.paces
  live round = selection.tournament.map(it => "round {it.round_on(hole.day)} of {it.name}") else ""

  <section class="panel" aria-label="Hole position">
    <header>
      <p class="eyebrow">"{wording.day_in(planner.plan, hole.day)} · {hole.place.zone.label()}"</p>
      <h2 id="position">{wording.long_paces(hole.place.paces)}</h2>
    </header>
    <p id="verdict" class="verdict" class.unfair={not @is_fair} role="status">
      match hole.origin {
        :suggested => "Suggested, and fair"
        :by_hand if @is_printed => "Placed by hand and printed, {@fairness}"
        :by_hand => "Placed by hand, {@fairness}"
        :pin if @is_printed => "Printed pin for {@round}, {@fairness}"
        :pin => "Pin for {@round}, {@fairness}"
        :printed => "Printed, {@fairness}"
        :stopgap => "No spot on this green is fair that day, so this is only a stopgap"
      }
      if tournament_harmed(selection.green, planner.tournaments, planner.policy, hole)
          is some(name) {
        ". It spoils a pin for {name}."
      }
    </p>
    <ul class="checks">
      for finding in @found { <CheckRow finding={finding}/> }
    </ul>
    <PacesForm key={(selection.index, hole.day)} paces={hole.place.paces}/>
    if selection.hole.origin == :pin {
      <button on.click={changes.propose_pin_again()}>
        <Icon name={icons.sparkles}/>"Propose this pin again"
      </button>
    } else if selection.hole.is_fixed() {
      <button on.click={changes.lift_flag()}>
        <Icon name={icons.sparkles}/>"Suggest a spot instead"
      </button>
    } else {
      <button on.click={changes.place_flag(selection.hole.place.spot)}>
        <Icon name={icons.pin}/>"Keep it here"
      </button>
    }
  </section>
}

view CheckRow(finding: Finding) {
  <li class.problem={finding.is_problem}>
    if finding.is_problem {
      <Icon name={icons.triangle_alert} role="img" aria-label="Fails"/>
    } else {
      <Icon name={icons.check} role="img" aria-label="Passes"/>
    }
    <b>{finding.title}</b>
    <span>{finding.detail}</span>
  </li>
}
