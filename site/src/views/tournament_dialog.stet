// The form for planning a tournament, or for renaming one.
import time
import widgets/dialog
import ../discarding { ReloadGuard, may_discard }
import ../planner
import ../rules/policy { date_of, day_of }
import ../rules/tournament { Refusal, Tournament, tournament_on }
import ../wording

pub view TournamentDialog(renamed: Tournament?, on.close) {
  var name: Text = renamed?.name else ""
  var first_date: time.Date? = date_of(planner.plan.today + 14)
  var rounds: Int? = 1
  var seen = copy renamed
  var problem: Text? = none

  action dismiss() {
    skip if running

    if await may_discard("tournament-form") { await on.close() }
  }

  fn refuse(message: Str) { @problem = message }

  fn add() {
    first_day =
      day_of(@first_date else return refuse("Choose a date.")) else return refuse("Check the year.")
    count = @rounds else return refuse(wording.refusal(:round_count))
    is_added = planner.add_tournament(@name, first_day, count) catch reason {
      return refuse(wording.refusal(reason))
    }

    if is_added { on.close() } else { refuse(overtaken_message) }
  }

  fn rename(original: Tournament) {
    is_renamed = planner.rename_tournament(original, @name) catch reason {
      refuse(wording.refusal(reason))

      // Having been told, they can rename it by saving again.
      @seen = tournament_on(planner.tournaments, original.first_day) else original
      return
    }

    if is_renamed { return on.close() }
    refuse(overtaken_message)
    @seen = tournament_on(planner.tournaments, original.first_day) else original
  }

  <dialog.Dialog aria-labelledby="tournament-title" on.close={dismiss()}>
    <form
      id="tournament-form"
      on.submit={if @seen is some(original) { rename(copy original) } else { add() }}
    >
      <ReloadGuard form="tournament-form"/>
      <h2 id="tournament-title">
        if renamed is none { "Plan a tournament" } else { "Rename the tournament" }
      </h2>
      <label>"Name" <input name="name" value={edit @name}/></label>
      if renamed is none {
        <label>"First day" <input name="first_date" type="date" value={edit @first_date}/></label>
        <label>"Rounds" <input name="rounds" inputmode="numeric" value={edit @rounds}/></label>
      }
      if @problem is some(message) { <p class="danger" role="alert">{message}</p> }
      <footer>
        <button type="button" on.click={on.close()}>"Cancel"</button>
        <button class="primary">"Save"</button>
      </footer>
    </form>
  </dialog.Dialog>
}

const overtaken_message = "Another tab has changed the plan. Save again to go ahead anyway."
