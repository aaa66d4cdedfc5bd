// The screen for entering a green's outline and spot heights.
import icons { Icon }
import ../drawing/frame { Frame }
import ../planner
import ./layers { SlopeKey, SlopeShading }
import ./notebook_dialog { NotebookDialog }
import ./survey_marks { CornerMark, Graticule, HeightMark }
import ./turf { Turf }

pub view SurveyScreen() {
  live ground = planner.green.ground
  live frame = Frame.around(@ground.outline)
  var is_typing = false

  <div class="stage">
    <svg
      id="map"
      class="map"
      viewBox="0 0 1000 1000"
      role="img"
      aria-label="Green {planner.index + 1}"
    >
      <Turf ground={@ground} frame={@frame}><SlopeShading frame={@frame}/></Turf>
      <Graticule frame={@frame}/>
      for i, reading in @ground.survey.heights key i {
        <HeightMark frame={@frame} reading={reading}/>
      }
      for i, corner in @ground.survey.corners key i { <CornerMark frame={@frame} corner={corner}/> }
    </svg>
    <SlopeKey/>
  </div>
  <section class="panel" aria-label="Survey">
    <h2>"Survey"</h2>
    <p id="extent" class="muted">
      "{@ground.survey.corners.size} points on the outline, and {@ground.survey.heights.size.with_noun("spot height")}."
    </p>
    if @ground.terrain is none {
      <p class="alert warning">
        "No hole can be suggested until the slope is known. Add spot heights all over the green, about five paces apart."
      </p>
    }
    <button on.click={@is_typing = true}>
      <Icon name={icons.notebook_pen}/>"Type or paste figures"
    </button>
  </section>
  if @is_typing { <NotebookDialog on.close={@is_typing = false}/> }
}
