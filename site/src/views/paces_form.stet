// Moves the chosen flag to the paces that are typed.
import ../changes
import ../rules/paces { Edge, Paces, walk }
import ../selection

pub view PacesForm(paces: Paces) {
  var on_paces: Int? = none
  var across: Int? = none
  var edge = Edge.left
  var problem: Text? = none

  task follow_flag {
    restart on paces
    fill_in(paces)
  }

  fn fill_in(shown: Paces) {
    (@on_paces, @across, @edge, @problem) = (shown.on, shown.across, shown.edge, none)
  }

  fn submit() {
    (some(paces_on), some(paces_across)) = (@on_paces, @across) else {
      @problem = "Give both numbers of paces."
      return
    }

    spot = walk(selection.green.ground.outline, Paces {
      on: paces_on,
      across: paces_across,
      edge: @edge,
    }) else {
      @problem = "Those paces lead off the green."
      return
    }

    changes.place_flag(spot)
    fill_in(selection.hole.place.paces)
  }

  <form on.submit={submit()}>
    <label>"On" <input inputmode="numeric" value={edit @on_paces}/></label>
    <label>"Across" <input inputmode="numeric" value={edit @across}/></label>
    <label>
      "From"
      <select value={edit @edge}>
        <option value="left">"Left"</option>
        <option value="right">"Right"</option>
      </select>
    </label>
    <button>"Move"</button>
    if @problem is some(message) { <p class="danger" role="alert">{message}</p> }
  </form>
}
