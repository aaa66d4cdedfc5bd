// The picture of a green that every map is drawn on.
import ../drawing/frame { Frame }
import ../rules/ground { Ground }

// The children are shading, and are cut off at the green's edge.
pub view Turf(ground: Ground, frame: Frame, children: view()) {
  live edge = frame.edge_of(ground.outline)

  <defs>
    <clipPath id="surface"><path d={@edge}/></clipPath>
    <pattern
      id="stripes"
      width="120"
      height="120"
      patternUnits="userSpaceOnUse"
      patternTransform="rotate(35)"
    >
      <rect class="stripe" width="60" height="120"/>
    </pattern>
  </defs>
  <rect class="rough" width="1000" height="1000"/>
  <path class="first-cut" d={@edge}/>
  <path class="fringe" d={@edge}/>
  <path class="surface" d={@edge}/>
  <path class="stripes" d={@edge}/>
  <g class="shading">children()</g>
  <path class="edge" d={@edge}/>
  <ScaleBar frame={frame}/>
  <text class="caption" x="500" y="978" text-anchor="middle">"↑ LINE OF PLAY"</text>
}

view ScaleBar(frame: Frame) {
  <path class="scale" d="M30 962v12h{frame.length(500)}v-12"/>
  <text class="caption" x="30" y="950">"5 PACES"</text>
}
