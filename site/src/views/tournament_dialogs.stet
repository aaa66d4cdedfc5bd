// The forms for planning a tournament, renaming one and putting one off.
import time
import ../changes
import ../notices
import ../planner
import ../rules/policy { date_of }
import ../rules/tournament { Refusal, Tournament }
import ../wording
import ./form_dialog { FormDialog, Problem, typed_day }

pub view PlanDialog(on.close) {
  var name = ""
  var first_date: time.Date? = date_of(planner.plan.today + 14)
  var rounds: Int? = 1
  var problem: Problem? = none

  fn save() {
    first_day = typed_day(@first_date)
    count = @rounds else fail Problem(wording.refusal(:round_count))
    attempt(() => changes.add_tournament(@name, first_day, count))
    on.close()
  }

  <FormDialog
    title="Plan a tournament"
    problem={@problem}
    on.save={save() catch it { @problem = it }}
    on.close={on.close()}
  >
    <label>"Name" <input name="name" value={edit @name}/></label>
    <label>"First day" <input name="first_date" type="date" value={edit @first_date}/></label>
    <label>"Rounds" <input name="rounds" inputmode="numeric" value={edit @rounds}/></label>
  </FormDialog>
}

pub view RenameDialog(tournament: Tournament, on.close) {
  var name = copy tournament.name
  var problem: Problem? = none
  live target = followed(tournament)

  fn save() {
    @target.change(it => changes.rename_tournament(it, @name))
    on.close()
  }

  <FormDialog
    title="Rename the tournament"
    problem={@problem}
    on.save={save() catch it { @problem = it }}
    on.close={on.close()}
  >
    <label>"Name" <input name="name" value={edit @name}/></label>
  </FormDialog>
}

pub view PutOffDialog(tournament: Tournament, on.close) {
  var first_date: time.Date? = date_of(tournament.first_day).plus_days(1)
  var problem: Problem? = none
  live target = followed(tournament)

  fn save() {
    first_day = typed_day(@first_date)
    @target.change(it => changes.put_off_tournament(it, first_day))
    notices.after_putting_off(@target.tournament, first_day, planner.plan.today)
    on.close()
  }

  start = wording.weekday_and_date(@target.tournament.first_day)

  <FormDialog
    title="Put the tournament off"
    subtitle="{@target.tournament.name} is to start on {start}. Its pins go with their rounds, and saved areas keep their dates."
    problem={@problem}
    on.save={save() catch it { @problem = it }}
    on.close={on.close()}
  >
    <label>"New first day" <input name="first_date" type="date" value={edit @first_date}/></label>
  </FormDialog>
}

// Fails with a Problem if the rules refuse the change, or if another tab has overtaken it.
fn attempt(make_change: fn() -> Bool fails Refusal) {
  is_made = make_change() catch reason { fail Problem(wording.refusal(reason)) }
  if not is_made { fail Problem(wording.overtaken("the plan")) }
}

// The tournament that a dialog is for. It has no id, so if another tab renames it or puts it off,
// it's found again by comparing the tournaments with those that it was `last_among`.
helper followed(opened_for: Tournament) {
  pub var tournament = copy opened_for
  var last_among = copy planner.tournaments

  // After a refusal this is what the tournament has become, so that saving again can go ahead.
  pub fn change(make_change: fn(Tournament) -> Bool fails Refusal) {
    attempt(() => make_change(copy @tournament)) catch problem {
      if @tournament.found_again(@last_among, planner.tournaments) is some(now) {
        (@tournament, @last_among) = (now, planner.tournaments)
      }

      fail problem
    }
  }
}
