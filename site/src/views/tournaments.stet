// The screen for planning tournaments, with the state of each round.
import fields
import icons { Icon }
import locale
import extra/data_table
import widgets/dialog
import widgets/toasts
import ../changes
import ../planner
import ../rules/policy { Day }
import ../rules/tournament { Tournament }
import ../rules/tournament_drafts
import ../rules/zone { Depth, Side }
import ../screens { Screen }
import ../selection
import ../wording
import ./tournament_dialogs { PlanDialog, PutOffDialog, RenameDialog }

type Editing = planning | renaming(Tournament) | putting_off(Tournament)

pub view Tournaments() {
  live listed = planner.tournaments
    .filter(it => it.last_day() >= planner.plan.today)
    .sorted_by(it => it.first_day)

  var editing: Editing? = none

  fn ask_for_new_day(tournament: Tournament) {
    tournament_drafts.check_putting_off(planner.plan, tournament) catch reason {
      toasts.show("{tournament.name} can't be put off. {wording.refusal(reason)}", kind: :warning)
      return
    }

    @editing = :putting_off(tournament)
  }

  <div class="tournaments">
    <header>
      <hgroup>
        <h2>"Tournaments"</h2>
        <p>"Each green gets a pin for each round, and its turf is kept fresh until then."</p>
      </hgroup>
      <button class="primary" on.click={@editing = :planning}>
        <Icon name={icons.trophy}/>"Plan a tournament"
      </button>
    </header>
    if @listed.is_empty() { <p class="empty">"None is planned."</p> }
    // Its name and its date can both change, and its buttons have to keep the focus.
    for tournament in @listed key planner.tournaments.find(tournament) {
      <section class="panel" aria-label={tournament.name}>
        <header>
          <h3>{tournament.name}</h3>
          <span class="buttons">
            <button
              class="small"
              aria-label="Put off {tournament.name}"
              on.click={ask_for_new_day(tournament)}
            >
              "Put off"
            </button>
            <button
              class="ghost icon"
              aria-label="Rename {tournament.name}"
              data-tip="Rename"
              on.click={@editing = :renaming(tournament)}
            >
              <Icon name={icons.pencil}/>
            </button>
            <button
              class="ghost icon"
              aria-label="Remove {tournament.name}"
              data-tip="Remove"
              on.click={remove(tournament)}
            >
              <Icon name={icons.trash_2}/>
            </button>
          </span>
        </header>
        <Rounds tournament={tournament}/>
      </section>
    }
  </div>
  match @editing {
    some(:planning) => <PlanDialog on.close={@editing = none}/>
    some(:renaming(it)) => <RenameDialog tournament={it} on.close={@editing = none}/>
    some(:putting_off(it)) => <PutOffDialog tournament={it} on.close={@editing = none}/>
    none => {}
  }
}

action remove(tournament: Tournament) {
  skip if running

  {
    tournament_drafts.check_removal(planner.plan, tournament)
    is_sure = await dialog.confirm(
      "Remove {tournament.name}?",
      detail: "Its later days will be planned as usual. Any pins for today stay, as flags.",
      accept: "Remove",
      is_destructive: true,
    )

    if is_sure and changes.remove_tournament(tournament) {
      toasts.show("{tournament.name} was removed. Undo brings it back.")
    }
  } catch reason {
    toasts.show("{tournament.name} wasn't removed. {wording.refusal(reason)}", kind: :warning)
  }
}

data Row { day: Day, label: Text }
Row is fields.Fields

view Rounds(tournament: Tournament) {
  live rows = tournament.days().map(day => Row { day, label: "Round {tournament.round_on(day)}" })
  live columns = [
    data_table.column("label", "Round", sortable: false, width: 100),
    data_table.column("date", "Day", sortable: false, width: 220, has_data: false),
    data_table.column("balance", "Balance", sortable: false, width: 270, has_data: false),
    data_table.column("pins", "Pins", sortable: false, has_data: false),
    data_table.actions_column("Actions", width: 260),
  ]

  live table = data_table.table(@rows, row => row.label, @columns, is_paged: false)

  <data_table.Table table={@table} label="Rounds of {tournament.name}" class="in-pane">
    view cell(row, field) {
      is_to_come = planner.plan.has_day(row.day)
      match field {
        "label" => <b>{row.label}</b>
        "date" => {
          <span class="day">{wording.weekday_and_date(row.day)}</span>
          if is_to_come and planner.plan.is_printed(row.day) {
            " " <span class="badge">"Printed"</span>
          }
        }
        "pins" => if is_to_come {
          <UnfairPins day={row.day}/>
        } else {
          <span class="pins muted">"Played"</span>
        }
        "balance" => if is_to_come { <RoundBalance day={row.day}/> }
        else => if is_to_come { <RoundButtons tournament={tournament} day={row.day}/> }
      }
    }
  </data_table.Table>
}

view RoundBalance(day: Day) {
  if not planner.plan.has_day(day) { return }

  tally = planner.plan.tally(day)
  depths = Depth.all.map(depth => "{tally.at_depth(depth)} {depth.name}")
  sides = Side.all.map(side => "{tally.on_side(side)} {side.name}")

  <span class="balance">
    if tally.is_balanced() {
      <span class="badge success">"Balanced"</span>
    } else {
      <span class="badge warning">"Uneven"</span>
    }
    <small>{depths.join(", ")}<br/>{sides.join(", ")}</small>
  </span>
}

view UnfairPins(day: Day) {
  if not planner.plan.has_day(day) { return }

  unfair = planner.plan.unfair_greens(day).map(index => "{index + 1}")

  <span class="pins" class.danger={not unfair.is_empty()}>
    match unfair.size {
      0 => "All fair"
      1 => "Not fair on green {unfair[0]}"
      else => "Not fair on greens {locale.list(unfair)}"
    }
  </span>
}

view RoundButtons(tournament: Tournament, day: Day) {
  round = "round {tournament.round_on(day)} of {tournament.name}"

  fn open(screen: Screen) {
    selection.choose_day(day)
    screens.go_to(screen)
  }

  <span class="buttons">
    <button class="small" aria-label="Pins for {round}" on.click={open(:flags)}>"Pins"</button>
    <button class="small" aria-label="Sheet for {round}" on.click={open(:sheet)}>"Sheet"</button>
    <button
      class="small"
      aria-label="Propose again, {round}"
      on.click={changes.propose_round_again(day)}
    >
      "Propose again"
    </button>
  </span>
}
