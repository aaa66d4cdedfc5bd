// The form for planning a tournament, renaming one or putting one off.
import time
import widgets/dialog
import ../changes
import ../discarding { ReloadGuard, may_discard }
import ../notices
import ../planner
import ../rules/policy { Day, date_of, day_of }
import ../rules/tournament { Refusal, Tournament }
import ../wording

pub type Editing = planning | renaming(Tournament) | putting_off(Tournament)

pub view TournamentDialog(editing: Editing, on.close) {
  var name: Text = if editing is :renaming(tournament) { tournament.name } else { "" }
  var first_date: time.Date? = match editing {
    :putting_off(tournament) => date_of(tournament.first_day).plus_days(1)
    else => date_of(planner.plan.today + 14)
  }

  var rounds: Int? = 1
  var seen = copy editing
  var seen_among = copy planner.tournaments
  var problem: Text? = none

  action dismiss() {
    skip if running

    if await may_discard("tournament-form") { await on.close() }
  }

  fn refuse(message: Str) { @problem = message }

  // If this is none, the form says why.
  fn typed_day() -> Day? {
    day = day_of(@first_date else {
      refuse("Choose a date.")
      return none
    })

    if day is none { refuse("Check the year.") }
    day
  }

  fn add() {
    first_day = typed_day() else return
    count = @rounds else return refuse(wording.refusal(:round_count))
    is_added = changes.add_tournament(@name, first_day, count) catch reason {
      return refuse(wording.refusal(reason))
    }

    if is_added { on.close() } else { refuse(overtaken_message) }
  }

  // Having been told of another tab's change, they can go ahead by saving again.
  fn refuse_and_catch_up(message: Str) {
    refuse(message)
    if edit @seen is :renaming(it) | :putting_off(it) {
      it = it.found_again(@seen_among, planner.tournaments) else return
      @seen_among = planner.tournaments
    }
  }

  fn rename(original: Tournament) {
    is_renamed = changes.rename_tournament(original, @name) catch reason {
      return refuse_and_catch_up(wording.refusal(reason))
    }

    if is_renamed { on.close() } else { refuse_and_catch_up(overtaken_message) }
  }

  fn put_off(original: Tournament) {
    first_day = typed_day() else return
    is_put_off = changes.put_off_tournament(original, first_day) catch reason {
      return refuse_and_catch_up(wording.refusal(reason))
    }

    if not is_put_off { return refuse_and_catch_up(overtaken_message) }
    notices.after_putting_off(original, first_day, planner.plan.today)
    on.close()
  }

  fn save() {
    match copy @seen {
      :planning => add()
      :renaming(original) => rename(original)
      :putting_off(original) => put_off(original)
    }
  }

  <dialog.Dialog aria-labelledby="tournament-title" on.close={dismiss()}>
    <form id="tournament-form" on.submit={save()}>
      <ReloadGuard form="tournament-form"/>
      match @seen {
        :planning => {
          <h2 id="tournament-title">"Plan a tournament"</h2>
          <label>"Name" <input name="name" value={edit @name}/></label>
          <label>"First day" <input name="first_date" type="date" value={edit @first_date}/></label>
          <label>"Rounds" <input name="rounds" inputmode="numeric" value={edit @rounds}/></label>
        }
        :renaming(_) => {
          <h2 id="tournament-title">"Rename the tournament"</h2>
          <label>"Name" <input name="name" value={edit @name}/></label>
        }
        :putting_off(tournament) => {
          <hgroup>
            <h2 id="tournament-title">"Put the tournament off"</h2>
            <p>
              "{tournament.name} is to start on {wording.weekday_and_date(tournament.first_day)}. Its pins go with their rounds, and saved areas keep their dates."
            </p>
          </hgroup>
          <label>
            "New first day" <input name="first_date" type="date" value={edit @first_date}/>
          </label>
        }
      }
      if @problem is some(message) { <p class="danger" role="alert">{message}</p> }
      <footer>
        <button type="button" on.click={on.close()}>"Cancel"</button>
        <button class="primary">"Save"</button>
      </footer>
    </form>
  </dialog.Dialog>
}

const overtaken_message = "Another tab has changed the plan. Save again to go ahead anyway."
