// The ways of shading a green, with their switch and their keys.
import ../drawing/frame { Frame }
import ../drawing/shading
import ../planner
import ../rules/fairness { is_holding }
import ../rules/geometry { pace }
import ../rules/wear { is_recent }
import ../selection
import ../wording

table Layer | label: Str {
  fair      | "Fair spots"
  slope     | "Slope"
  wear      | "Wear"
}

var layer = Layer.fair

// These change less often than the green does, so the drawings that read them are spared.
live ground = selection.green.ground
live max_slope = planner.policy.max_slope

live as_met = if selection.tournament is none {
  copy selection.green
} else {
  selection.green.as_met_by_pin(planner.plan.today, selection.day)
}

pub view Shading(frame: Frame) {
  match @layer {
    :fair => {
      <path class="steep" d={shading.steeper_than(@max_slope, @ground, frame)}/>
      <Contours frame={frame}/>
      <path class="fair-dots" d={shading.fair_dots(@as_met, planner.policy, selection.day, frame)}/>
      <OldCups frame={frame}/>
    }
    :slope => <SlopeShading frame={frame}/>
    :wear => {
      for i, region in shading.worn_regions(
        [10, 30, 60, 100],
        selection.green,
        planner.policy,
        selection.day,
        frame,
      )
          key i {
        <path class="wear-{i}" d={region}/>
      }
      <OldCups frame={frame}/>
    }
  }
}

// The pins that hold their turf on the chosen day. None is held against another pin.
live holding = selection.green.holes.filter(pin => {
  is_holding(pin, planner.policy, selection.day) and selection.tournament is none
})

pub view HeldTurf(frame: Frame) {
  for pin in @holding key pin.day {
    <g class="held" transform="translate({frame.pair(pin.place.spot)})">
      <circle r={frame.length(planner.policy.rest_radius * pace)}/>
      <circle class="spot" r="6"/>
      <text y="46">"Pin, {wording.month_and_day(pin.day)}"</text>
    </g>
  }
}

pub view SlopeShading(frame: Frame) {
  <path class="slope-0" d={shading.steeper_than(@max_slope * 2 / 3, @ground, frame)}/>
  <path class="slope-1" d={shading.steeper_than(@max_slope, @ground, frame)}/>
  <path class="slope-2" d={shading.steeper_than(@max_slope * 3 / 2, @ground, frame)}/>
  <Contours frame={frame}/>
  <path class="arrows" d={shading.fall_arrows(@ground, frame)}/>
}

view Contours(frame: Frame) {
  <path class="contours" d={shading.height_contours(@ground, frame)}/>
  <path class="unsurveyed" d={shading.unsurveyed(@ground, frame)}/>
}

view OldCups(frame: Frame) {
  for hole in selection.green.holes if is_recent(hole, planner.policy, selection.day) key hole.day {
    <g class="old-cup" transform="translate({frame.pair(hole.place.spot)})">
      <circle class="resting" r={frame.length(planner.policy.rest_radius * pace)}/>
      <circle class="plug" r="6"/>
    </g>
  }
}

pub view LayerSwitch() {
  <div class="layers">
    <div class="segmented" role="group" aria-label="Shading">
      for choice in Layer.all {
        <button aria-pressed={choice == @layer} on.click={@layer = choice}>{choice.label}</button>
      }
    </div>
    match @layer {
      :fair => <p class="key">
        <span><i class="dot"></i>"Fair"</span>
        <span><i class="steep"></i>"Too steep"</span>
        <span><i class="ring"></i>"Recovering"</span>
        if not @holding.is_empty() { <span><i class="held-ring"></i>"Held for a pin"</span> }
        <span><i class="unsurveyed"></i>"Unsurveyed"</span>
      </p>
      :slope => <SlopeKey/>
      :wear => <p class="key">
        <span><i class="wear-0"></i>"10%"</span>
        <span><i class="wear-1"></i>"30%"</span>
        <span><i class="wear-2"></i>"60%"</span>
        <span><i class="wear-3"></i>"At the limit"</span>
      </p>
    }
  </div>
}

pub view SlopeKey() {
  <p class="key">
    <span><i class="slope-0"></i>"Over {wording.slope(@max_slope * 2 / 3)}"</span>
    <span><i class="slope-1"></i>"Over {wording.slope(@max_slope)}"</span>
    <span><i class="slope-2"></i>"Over {wording.slope(@max_slope * 3 / 2)}"</span>
    <span><i class="unsurveyed"></i>"Unsurveyed"</span>
  </p>
}
