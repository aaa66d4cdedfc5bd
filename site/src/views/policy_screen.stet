// The screen for the club's own figures.
import widgets/toasts
import ../changes
import ../discarding { ReloadGuard }
import ../planner
import ../rules/policy { Policy }
import ../screens { rules_form }
import ../wording

// A field can't hold a figure that's out of its type's range, and stops the form if one is typed.
pub view PolicyScreen() {
  var in_force = copy planner.policy
  var draft = copy planner.policy
  var slope_percent = slope_percent_of(planner.policy)

  live entered = Policy {
    ..@draft,
    max_slope: (@slope_percent * 10.0).round().to_int_clamped(5, 80),
  }

  // The form starts over whenever the rules change, as they do at an undo.
  task follow_rules {
    restart on planner.policy
    if @entered != @in_force and @entered != planner.policy {
      toasts.show("The rules have changed, and replaced what you had typed.", kind: :warning)
    }

    (@in_force, @draft) = (planner.policy, planner.policy)
    @slope_percent = slope_percent_of(planner.policy)
  }

  fn apply() {
    if changes.set_policy(@entered) {
      toasts.show("The plan follows the new rules.", kind: :success)
    }
  }

  <form id={rules_form} key={@in_force} class="rules" on.submit={apply()}>
    <ReloadGuard form={rules_form}/>
    <section class="panel">
      <h2>"A fair hole"</h2>
      <label>
        "Paces from the edge"
        <input
          name="edge_margin"
          type="number"
          required
          min="1"
          max="10"
          value={edit @draft.edge_margin}
        />
        <small>"Measured to the nearest edge, in any direction."</small>
      </label>
      <label>
        "Steepest slope, in percent"
        <input
          name="slope_percent"
          type="number"
          required
          min="0.5"
          max="8"
          step="0.1"
          value={edit @slope_percent}
        />
        <small>"The faster the greens, the lower this should be."</small>
      </label>
      <label>
        "Paces of gentle ground"
        <input
          name="gentle_radius"
          type="number"
          required
          min="1"
          max="3"
          value={edit @draft.gentle_radius}
        />
        <small>"The slope is checked this far out, all round the hole."</small>
      </label>
    </section>
    <section class="panel">
      <h2>"Recovery"</h2>
      <label>
        "Days of rest"
        <input
          name="rest_days"
          type="number"
          required
          min="1"
          max="28"
          value={edit @draft.rest_days}
        />
        <small>"An old cup is left alone this long, while its wear fades."</small>
      </label>
      <label>
        "Paces round an old cup"
        <input
          name="rest_radius"
          type="number"
          required
          min="1"
          max="8"
          value={edit @draft.rest_radius}
        />
        <small>"A new hole has to be farther away than this."</small>
      </label>
      <label>
        "Wear limit, in rounds"
        <input
          name="wear_limit"
          type="number"
          required
          min="10"
          max="1000"
          value={edit @draft.wear_limit}
        />
        <small>"Turf is rested while it shows this much foot traffic."</small>
      </label>
    </section>
    <section class="panel traffic">
      <h2>"Rounds played"</h2>
      <div class="weekdays">
        for i in 0..7 {
          <label>
            {wording.weekday(first_monday + i)}
            <input
              name="rounds[{i}]"
              type="number"
              required
              min="0"
              max="500"
              value={edit @draft.rounds[i]}
            />
          </label>
        }
      </div>
    </section>
    <footer>
      <p class="muted">
        if @entered == @in_force {
          "These are the rules in force."
        } else {
          "These changes aren't applied yet."
        }
      </p>
      <button class="primary" disabled={@entered == @in_force}>"Apply"</button>
    </footer>
  </form>
}

type SlopePercent = F64 where 0.5 <= it <= 8.0

fn slope_percent_of(policy: Policy) -> SlopePercent { F64(policy.max_slope) / 10.0 }

// This is 5 January 1970.
const first_monday = 4
