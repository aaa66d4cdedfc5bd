// One green, with its holes and the areas that are kept free of them.
import json { Json }
import ./geometry { Point, pace }
import ./ground { Ground }
import ./paces { Place }
import ./policy { Day }

// A green has to have a hole even on a day when no place on it is fair. That one is a stopgap, and
// is never passed off as a suggestion. Printing turns both of those into printed holes. A pin is
// the hole for a tournament's round, whoever chose it.
pub type Origin = suggested | by_hand | stopgap | printed | pin

// `shifted_from` is the spot that was chosen, while a new outline keeps the hole off it.
pub data Hole { day: Day, place: Place, origin: Origin, shifted_from: Point? = none }

// The planner works round a fixed hole, even if it isn't fair.
pub fn Hole.is_fixed(self) -> Bool { @origin is :by_hand | :printed | :pin }

// A pin whose tournament has gone stays where it is, as a flag.
pub fn Hole.unpinned(self) -> Hole {
  if @origin == :pin { Hole { ..self, origin: :by_hand } } else { copy self }
}

// Whether a new pin has to work round this hole. Today's may have been cut already.
pub fn Hole.is_firm(self, today: Day) -> Bool { @day <= today or @is_fixed() }

// The cup is cut where the sheet says, so that becomes its chosen spot.
pub fn Hole.as_printed(self) -> Hole {
  origin: Origin = if @origin is :by_hand | :pin { @origin } else { :printed }
  Hole { ..self, origin, shifted_from: none }
}

// If it isn't fair, the next plan replaces it as it would any other suggestion.
pub fn Hole.as_released(self) -> Hole {
  origin: Origin = if @origin == :printed { :suggested } else { @origin }
  Hole { ..self, origin }
}

pub fn Hole.chosen_spot(self) -> Point { @shifted_from else @place.spot }

// Every shift starts from the chosen spot, or many small ones would add up.
pub fn Hole.fitted_to(self, ground: Ground) -> Hole {
  claim result.day == @day and result.origin == @origin
  claim result.chosen_spot() == @chosen_spot()
  claim result.place == ground.place_nearest(@chosen_spot())

  spot = @chosen_spot()
  place = ground.place_nearest(spot)
  Hole { ..self, place, shifted_from: if place.spot == spot { none } else { spot } }
}

// A green needs only nine weeks of holes, and its pins. Having a limit shows that their wear can be
// added up.
pub type Holes = List<Hole> where it.size <= 1000

pub type Purpose = tournament | repair
pub type AreaRadius = Int where 1 <= it <= 15

// A circle that's kept free of holes up to and including its last day. The radius is in paces.
pub data Area { name: Text, purpose: Purpose, center: Point, radius: AreaRadius, last_day: Day }

pub fn Area.covers(self, day: Day, spot: Point) -> Bool {
  day <= @last_day and spot.is_within(@radius * pace, @center)
}

pub fn Area.is_for_round_on(self, day: Day) -> Bool { @purpose == :tournament and @last_day == day }

// `exit` is where players walk off toward the next tee. `holes` has those of recent days too, since
// their wear still shows.
pub data Green {
  name: Text = "",
  ground: Frozen<Ground>,
  exit: Point,
  areas: List<Area> = [],
  holes: Holes = [],
}

pub Green is Json

// The exit stays on the edge, wherever that goes.
pub fn Green.set_ground(edit self, ground: Ground) {
  // A survey says nothing about the saved areas or the old cups, so they all stay.
  claim identical(self, Green { ..old self, ground: Frozen.of(ground), exit: @exit })
  claim if ground.outline == old @ground.outline { @exit == old @exit }

  if ground.outline != @ground.outline { @exit = ground.outline.edge_point_nearest(@exit) }
  @ground = Frozen.of(ground)
}

// Whether the planner could have written these holes, with room to go on adding to them.
pub fn Green.has_believable_holes(self) -> Bool {
  @holes.size <= 500 and Set.of(@holes.map(hole => hole.day)).size == @holes.size
}

// All that someone entered, without the holes that the planner is free to move.
pub fn Green.as_entered(self) -> Green {
  Green { ..self, holes: @holes.filter(hole => hole.is_fixed()).sorted_by(hole => hole.day) }
}

// The green as a pin for this day will find it. The day's tournament areas are open, and the only
// earlier holes that count are those that won't give way.
pub fn Green.as_met_by_pin(self, today: Day, day: Day) -> Green {
  claim identical(result, Green { ..self, areas: result.areas, holes: result.holes })
  claim result.areas
    == @areas.filter(area => not (area.purpose == :tournament and area.last_day == day))
  claim result.holes == @holes.filter(
    hole => hole.day < day and (hole.day <= today or hole.origin is :by_hand | :printed | :pin)
  )

  Green {
    ..self,
    areas: @areas.filter(area => not area.is_for_round_on(day)),
    holes: @holes.filter(hole => hole.day < day and hole.is_firm(today)),
  }
}

pub fn Green.hole_on(self, day: Day) -> Hole? {
  claim match result {
    some(hole) => hole.day == day and @holes.has(hole)
    none => every hole in @holes { hole.day != day }
  }

  @holes.first_where(hole => hole.day == day)
}

// Puts this hole in place of any other for its day.
pub fn Green.set_hole(edit self, hole: Hole) {
  claim identical(self, Green { ..old self, holes: @holes })
  claim @holes == (old @holes).filter(other => other.day != hole.day) + [hole]

  @clear_hole(hole.day)
  @holes.push(hole)
}

// The green with one of its holes replaced by a suggestion for the same day.
pub fn Green.with_suggestion_at(self, index: Size, place: Place) -> Green {
  require index < @holes.size

  var moved = copy self
  moved.holes[index] = Hole { day: @holes[index].day, place, origin: :suggested }
  moved
}

pub fn Green.clear_hole(edit self, day: Day) {
  claim identical(self, Green { ..old self, holes: @holes })
  claim @holes == (old @holes).filter(hole => hole.day != day)

  @holes.retain(hole => hole.day != day)
}

// A new area has yet to be dragged into place, and today's hole may have been cut. So if the area
// would move that hole, it starts at the nearest place where it doesn't, if there is one.
pub fn Green.add_area(edit self, area: Area, today: Day) {
  claim identical(self, Green { ..old self, areas: @areas })
  claim @areas.last() is some(added)
    and @areas == old @areas + [Area { ..area, center: added.center }]

  var center = area.center
  if @hole_on(today) is some(hole) and not hole.is_fixed() and area.covers(today, hole.place.spot) {
    clear =
      @ground.places.filter(place => not hole.place.spot.is_within(area.radius * pace, place.spot))
    center = clear.min_by(place => place.spot.distance_squared(area.center))?.spot else area.center
  }

  @areas.push(Area { ..area, center })
}

// With no replacement, the area is removed. Nothing happens if it has already gone.
pub fn Green.replace_area(edit self, area: Area, replacement: Area?) {
  claim identical(self, Green { ..old self, areas: @areas })
  claim every other in old @areas { other == area or @areas.has(other) }
  claim if (old @areas).has(area) {
    match replacement {
      some(changed) => @areas.has(changed) and @areas.size == old @areas.size
      none => @areas.size == old @areas.size - 1
    }
  } else {
    @areas == old @areas
  }

  index = @areas.find(area) else return
  match replacement {
    some(changed) => @areas[index] = changed
    none => _ = @areas.remove(index)
  }
}
