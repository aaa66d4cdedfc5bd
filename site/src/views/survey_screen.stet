// The screen for entering a green's outline and spot heights.
import icons { Icon }
import ../rules/geometry { Point }
import ../selection
import ../surveying { Part }
import ./green_details { GreenDetails }
import ./layers { SlopeKey }
import ./notebook_dialog { NotebookDialog }
import ./point_form { ExitForm, PointForm }
import ./survey_map { SurveyMap }

// This is kept from one green to the next.
var part = Part.outline

pub view SurveyScreen() {
  live survey = selection.green.ground.survey
  var chosen: Point? = none
  var is_typing = false

  <div class="stage">
    <SurveyMap key={@part} part={@part} chosen={edit @chosen}/>
    <SlopeKey/>
  </div>
  <div class="sidebar">
    <section class="panel" aria-label="Survey">
      <h2>"Survey"</h2>
      <p id="extent" class="muted">
        "{@survey.corners.size} points on the outline, and {@survey.heights.size.with_noun("spot height")}."
      </p>
      if selection.green.ground.terrain is none {
        <p class="alert warning">
          "No hole can be suggested until the slope is known. Add spot heights all over the green, about five paces apart."
        </p>
      }
      <div class="segmented" role="group" aria-label="Part of the survey">
        for choice in Part.all {
          <button aria-pressed={choice == @part} on.click={(@part, @chosen) = (choice, none)}>
            {choice.label}
          </button>
        }
      </div>
      <p>
        match @part {
          :outline => "Drag a square to reshape the green, or a dot between two to add a point. Drag the exit to where players walk off."
          :heights => "Press the map where you took a reading, and type its height. Press a reading to change it."
        }
      </p>
      <PointForm key={@part} part={@part} chosen={edit @chosen}/>
      if @part == :outline { <ExitForm/> }
      <button on.click={@is_typing = true}>
        <Icon name={icons.notebook_pen}/>"Type or paste figures"
      </button>
    </section>
    <GreenDetails/>
  </div>
  if @is_typing { <NotebookDialog on.close={@is_typing = false}/> }
}
