// What's drawn on a green while it's being surveyed.
import ../drawing/frame { Frame }
import ../rules/geometry { Point, pace }
import ../rules/notebook { write_figure }
import ../rules/outline { Outline }
import ../rules/surface { SpotHeight }

// Ruled lines every five paces, numbered along the top and the left.
pub view Graticule(frame: Frame) {
  (first, last) = (frame.point_at(0.05, 0.92), frame.point_at(0.97, 0.05))
  step = 5 * pace

  <g class="graticule">
    for x in first.x.round_up(step)..=last.x by 5 * pace {
      <path d="M{frame.x(x)} 36V1000"/>
      <text x={frame.x(x)} y="28">"{x / pace}"</text>
    }
    for y in first.y.round_up(step)..=last.y by 5 * pace {
      <path d="M44 {frame.y(y)}H1000"/>
      <text x="24" y={frame.y(y) + 6.0}>"{y / pace}"</text>
    }
  </g>
}

pub view HeightMark(frame: Frame, reading: SpotHeight) {
  <g class="height" transform="translate({frame.pair(reading.spot)})">
    <circle r="7"/>
    <text y="-14">{write_figure(reading.height, 1)}</text>
  </g>
}

pub view CornerMark(frame: Frame, corner: Point) {
  <rect
    class="corner"
    x="-10"
    y="-10"
    width="20"
    height="20"
    rx="4"
    transform="translate({frame.pair(corner)})"
  />
}

pub view MidpointMark(frame: Frame, point: Point) {
  <circle class="midpoint" r="7" transform="translate({frame.pair(point)})"/>
}

// The arrow stands just off the green and points away from it, which keeps it clear of the corners.
pub view ExitMark(frame: Frame, outline: Outline, exit: Point) {
  degrees = -exit_angle(exit, outline).to_degrees()

  <g class="exit" transform="translate({frame.pair(exit_handle(exit, outline, frame))})">
    <circle r="21"/>
    <path d="M-11 0H11M2 -9L11 0L2 9" transform="rotate({degrees.round()})"/>
    <text y={if degrees < -20.0 { -32 } else { 44 }}>
      "EXIT"
    </text>
  </g>
}

pub fn exit_handle(exit: Point, outline: Outline, frame: Frame) -> Point {
  (angle, distance) = (exit_angle(exit, outline), 50.0 / frame.scale)
  Point.nearest_to(F64(exit.x) + distance * angle.cos(), F64(exit.y) + distance * angle.sin())
}

fn exit_angle(exit: Point, outline: Outline) -> F64 {
  F64(exit.y - outline.middle().y).atan2(F64(exit.x - outline.middle().x))
}
