// A planner for the holes on a golf course's greens.
import icons { Icon }
import widgets/toasts
import widgets/tooltips
import ./planner
import ./views/flags { Flags }
import ./views/rail { Rail }
import ./views/toolbar { Toolbar }

view Page() {
  <div class="page">
    <header class="top">
      <div class="club">
        <Icon name={icons.land_plot}/>
        <hgroup><h1>{planner.plan.course.name}</h1><p>"Hole position planner"</p></hgroup>
      </div>
      <Toolbar/>
    </header>
    if planner.is_save_unreadable {
      <p class="alert danger" role="alert">
        "The course that's saved in this browser couldn't be read, so this is the sample."
      </p>
    }
    <main class="workbench">
      <div class="course"><Rail/></div>
      <Flags key={planner.index}/>
    </main>
    <toasts.ToastList/>
    <tooltips.Tooltips/>
  </div>
}
