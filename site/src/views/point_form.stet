// The figures of the chosen corner or spot height, of a new spot height, and of the exit.
import ../changes
import ../rules/geometry { Point }
import ../rules/notebook { height_of, in_centimeters, point_of }
import ../rules/surface { SpotHeight, in_paces }
import ../selection
import ../surveying { Part, resurvey }

const bad_position = "Give both positions, from -60 to 60 paces."

fn typed_point(across: F64?, on_paces: F64?) -> Point? { point_of(try across, try on_paces) }

pub view PointForm(part: Part, edit chosen: Point?) {
  live survey = selection.green.ground.survey
  live reading = @survey.heights.first_where(it => it.spot == @chosen)
  live exists = @chosen is some(point) and part.points(@survey).has(point)

  var across: F64? = none
  var on_paces: F64? = none
  var centimeters: F64? = none
  var problem: Text? = none

  task follow_choice {
    restart on @chosen, @reading
    fill_in()
  }

  fn fill_in() {
    @across = @chosen.map(point => in_paces(point.x))
    @on_paces = @chosen.map(point => in_paces(point.y))
    @centimeters = @reading.map(it => in_centimeters(it.height))
    @problem = none
  }

  fn refuse(message: Str) { @problem = message }

  fn submit() {
    spot = typed_point(@across, @on_paces) else return refuse(bad_position)
    from = @chosen else spot
    if part == :outline {
      resurvey(draft => part.move_point(edit draft, from, spot)) catch refusal {
        return refuse(refusal.message)
      }

      @chosen = spot
    } else {
      height =
        height_of(@centimeters else F64.nan()) else return refuse("Give a height in centimeters.")
      resurvey(draft => draft.set_height(from, SpotHeight { spot, height })) catch refusal {
        return refuse(refusal.message)
      }

      start_over()
    }
  }

  fn remove() {
    point = @chosen else return
    resurvey(draft => part.remove_point(edit draft, point)) catch refusal {
      return refuse(refusal.message)
    }

    start_over()
  }

  fn start_over() {
    @chosen = none
    fill_in()
  }

  if part == :heights or @exists {
    <form on.submit={submit()}>
      <div class="figures">
        <label>"Across" <input value={edit @across}/></label>
        <label>"On" <input value={edit @on_paces}/></label>
        if part == :heights {
          <label>"Height, cm" <input id="height" value={edit @centimeters}/></label>
        }
      </div>
      if @problem is some(message) { <p class="danger" role="alert">{message}</p> }
      <div class="figures">
        <button class="primary">
          if @exists { "Update" } else { "Add height" }
        </button>
        if @exists {
          <button type="button" on.click={remove()}>"Remove"</button>
        }
      </div>
    </form>
  }
}

pub view ExitForm() {
  var across: F64? = none
  var on_paces: F64? = none
  var is_refused = false

  task follow_exit {
    restart on selection.green.exit
    fill_in()
  }

  fn fill_in() {
    exit = selection.green.exit
    (@across, @on_paces, @is_refused) = (in_paces(exit.x), in_paces(exit.y), false)
  }

  fn submit() {
    point = typed_point(@across, @on_paces) else {
      @is_refused = true
      return
    }

    changes.set_exit(selection.green.ground.outline.edge_point_nearest(point))
    fill_in()
  }

  <form on.submit={submit()}>
    <div class="figures">
      <label>"Exit, across" <input value={edit @across}/></label>
      <label>"Exit, on" <input value={edit @on_paces}/></label>
      <button aria-label="Move the exit">"Move"</button>
    </div>
    if @is_refused { <p class="danger" role="alert">{bad_position}</p> }
  </form>
}
