// The screen for placing flags.
import ../rules/green { Hole }
import ../selection
import ./balance { Balance }
import ./day_strip { DayStrip }
import ./flag_map { FlagMap }
import ./flag_panel { FlagPanel }
import ./layers { LayerSwitch }

pub view Flags() {
  // Where the flag that's being dragged would land. The panel judges it as it moves.
  var landing: Hole? = none

  <div class="stage">
    <DayStrip/>
    <FlagMap landing={edit @landing}/>
    <LayerSwitch/>
  </div>
  <div class="sidebar">
    <FlagPanel hole={@landing else selection.hole}/>
    <Balance/>
  </div>
}
