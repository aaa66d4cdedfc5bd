// A planner for the holes on a golf course's greens.
import icons { Icon }
import widgets/dialog
import widgets/shortcuts
import widgets/tabs
import widgets/toasts
import widgets/tooltips
import ./changes
import ./commands
import ./planner
import ./screens { Screen }
import ./selection
import ./views/areas { Areas }
import ./views/course_dialog { CourseDialog }
import ./views/flags { Flags }
import ./views/help { HelpDialog, SampleNote }
import ./views/notebook_dialog { NotebookDialog }
import ./views/point_form { ExitForm, PointForm }
import ./views/policy_screen { PolicyScreen }
import ./views/rail { Rail }
import ./views/sheet { Sheet }
import ./views/survey_map { SurveyMap }
import ./views/survey_screen { SurveyScreen }
import ./views/toolbar { Toolbar }
import ./views/tournaments { Tournaments }
import ./views/unread { UnreadWarning }
import ./views/week { Week }

// No screen throws a whole course or a tournament away without asking.
claim before changes.replace_course(_) { dialog.confirm returned true }
claim before changes.remove_tournament(_) { dialog.confirm returned true }

// Nor is a screen left without asking about what's been typed there.
claim before screens.show(_) { screens.may_leave returned true }

// The rules and the surveys are only changed on their own screens. The drafts in rules/ claim that
// the other ways of changing a course leave them alone.
claim never uses changes.set_policy except [PolicyScreen]
claim never uses changes.set_ground except [SurveyMap, PointForm, NotebookDialog]
claim never uses changes.set_exit except [SurveyMap, ExitForm]

// The page never prints a sheet without fixing its holes.
claim before Window.print() { changes.fix_day returned true }

view Page() {
  var listener = shortcuts.Listener()

  <div
    class="page"
    on.keydown={if @listener.press(event, commands.all) is some(id) { commands.run(id) }}
  >
    <TopBar/>
    <UnreadWarning/>
    <main>
      <tabs.Panel id="screens">
        match screens.current {
          :flags => <Workbench><Flags key={selection.index}/></Workbench>
          :week => <Week/>
          :tournaments => <Tournaments/>
          :areas => <Workbench><Areas key={selection.index}/></Workbench>
          :survey => <Workbench><SurveyScreen key={selection.index}/></Workbench>
          :sheet => <Sheet/>
          :rules => <PolicyScreen/>
        }
      </tabs.Panel>
    </main>
    <CourseDialog/>
    <HelpDialog/>
    <dialog.ConfirmDialog/>
    <toasts.ToastList/>
    <tooltips.Tooltips/>
  </div>
}

view TopBar() {
  <header class="top">
    <div class="club">
      <Icon name={icons.land_plot}/>
      <hgroup><h1>{planner.plan.course.name}</h1><p>"Hole position planner"</p></hgroup>
    </div>
    <tabs.Tabs
      id="screens"
      aria-label="Screens"
      items={Screen.all}
      selected={screens.current}
      on.select={screens.go_to(value)}
    >
      view label(screen) { {screen.label} }
    </tabs.Tabs>
    <Toolbar/>
  </header>
}

// The layout for working on one green at a time.
view Workbench(children: view()) {
  <div class="workbench">
    <div class="course"><Rail/><SampleNote/></div>
    children()
  </div>
}
