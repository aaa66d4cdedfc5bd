// How the chosen day's holes are shared between the thirds of the greens.
import icons { Icon }
import ../changes
import ../planner
import ../rules/zone { Depth, Side, Zone }
import ../selection

pub view Balance() {
  live tally = planner.plan.tally(selection.day)

  <section class="panel balance" aria-label="Balance">
    <header>
      <h3 class="eyebrow">"Over the course"</h3>
      if @tally.is_balanced() {
        <span class="badge success">"Balanced"</span>
      } else {
        <span class="badge warning">"Uneven"</span>
      }
    </header>
    <div class="thirds">
      for depth in Depth.all.reversed() {
        <span class="depth">"{depth.label} " <b>"{@tally.at_depth(depth)}"</b></span>
        for side in Side.all {
          zone = Zone { depth, side }
          count = @tally.in_zone(zone)
          <span
            class="zone"
            class.current={zone == selection.hole.place.zone}
            role="img"
            aria-label="{zone.label()}: {count}"
          >
            for _ in 0..count { <i></i> }
          </span>
        }
      }
      <span></span>
      for side in Side.all {
        <span class="side">"{side.label} " <b>"{@tally.on_side(side)}"</b></span>
      }
    </div>
    if selection.tournament is none {
      <button class="small" on.click={changes.suggest_again(selection.day, selection.day)}>
        <Icon name={icons.refresh_cw}/>"Suggest this day again"
      </button>
    } else {
      <button class="small" on.click={changes.propose_round_again(selection.day)}>
        <Icon name={icons.refresh_cw}/>"Propose this round again"
      </button>
    }
  </section>
}
