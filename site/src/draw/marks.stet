// The lines that are drawn over a frozen frame.
import gpu
import graphics { RenderPass }
import math { tau }
import shading { Quad, Rgba, Vec2, direction, exp, modulo, rgb, white, saturate }
import ../breaks { segments }
import ../gas
import ../measurement { Measurement }
import ../portraits { color_of }
import ../ruler { Arc }
import ../sides { Arrow }
import ./paint { Look }

pub data Mark { from: Vec2, to: Vec2, radius: F32, color: Rgba }

const ink = rgb(1, 0.55, 0.08)
const construction = rgb(0.15, 0.65, 1)

// Where the pointer has been.
pub fn of_stroke(stroke: [Vec2]) -> List<Mark> {
  List.filled_by(max(stroke.size - 1, 0), k => {
    Mark { from: stroke[k], to: stroke[k + 1], radius: 0.25, color: ink.with_alpha(0.35) }
  })
}

// The traced trail, and if its bend was measured, the three points and the circle through them.
pub fn of_measurement(measurement: Measurement) -> List<Mark> {
  var marks = List<Mark>()
  if measurement.arc is some(arc) {
    marks.append(circle(arc))
    marks.push(Mark {
      from: arc.from,
      to: arc.to,
      radius: 0.15,
      color: construction.with_alpha(0.4),
    })
  }

  // A dark edge lets the ink show on a thick white trail.
  pieces = segments(measurement.knots)
  marks.append(pieces.map(((from, to)) => Mark {
    from,
    to,
    radius: 0.85,
    color: (ink * 0.06).opaque(),
  }))

  marks.append(pieces.map(((from, to)) => Mark { from, to, radius: 0.5, color: ink.opaque() }))

  arc = measurement.arc else return marks
  for point in [arc.from, arc.apex, arc.to] { marks.push(dot(point, 1.2)) }
  marks
}

// Once a trail has been guessed, its particle is shown running along it, again and again.
pub fn of_replay(measurement: Measurement, seconds: F32) -> List<Mark> {
  (color, pieces) = (color_of(measurement.trail.particle.kind), segments(measurement.knots))
  count = F32(pieces.size)
  progress = modulo(seconds * (14 + count / 4), count + 12)

  var marks = List<Mark>()
  for index, piece in pieces {
    behind = progress - F32(index) - 1
    wake = if behind < 0 { 0 } else { exp(-behind / 5) }
    marks.push(Mark { from: piece.0, to: piece.1, radius: 0.5 + wake * 0.8, color: color.opaque() })
  }

  (from, to) = pieces.get(progress.floor().to_int_clamped()) else return marks
  at = from.mix(to, modulo(progress, 1))
  marks.push(Mark { from: at, to: at, radius: 3, color: color.with_alpha(0.5) })
  marks.push(Mark { from: at, to: at, radius: 1.7, color: white.opaque() })
  marks
}

// An arrow across a plate, toward the tighter side. It has a dark edge, as the ink does.
pub fn of_arrow(arrow: Arrow) -> List<Mark> {
  heading = (arrow.to - arrow.from).normalize_or_zero()
  (tail, tip) = (arrow.from - heading * 5, arrow.to + heading * 7)
  ends = [tail, tip - heading.rotate(direction(0.5)) * 6, tip - heading.rotate(direction(-0.5)) * 6]
  ends.map(from => Mark { from, to: tip, radius: 1.2, color: (construction * 0.03).opaque() })
    + ends.map(from => Mark { from, to: tip, radius: 0.65, color: construction.opaque() })
}

fn dot(at: Vec2, radius: F32) -> Mark {
  Mark { from: at, to: at, radius, color: construction.opaque() }
}

fn circle(arc: Arc) -> List<Mark> {
  center = arc.center() else return []
  (spoke, color) = (arc.apex - center, construction.with_alpha(0.8))
  var marks: List<Mark> = [
    dot(center, 0.8),
    Mark { from: center, to: arc.apex, radius: 0.15, color },
  ]

  // Dashes are about 4 mm apart. Of a huge circle, only the part near the trail is drawn.
  dashes = (spoke.length() * tau / 8).to_int_clamped(4, 9999) * 2
  angle = tau / F32(dashes)
  each_way = min(dashes / 2, 130)
  for k in -each_way..each_way {
    from = center + spoke.rotate(direction(F32(k) * angle))
    to = center + spoke.rotate(direction((F32(k) + 0.45) * angle))
    marks.push(Mark { from, to, radius: 0.22, color })
  }

  marks
}

pub fn draw_marks(edit pass: RenderPass, marks: [Mark], look: Look) {
  pass.draw_quads(
    gpu.Buffer.of(marks),
    :alpha,
    mark => Quad.stroke(mark.from, mark.to, mark.radius + look.pixel),
    (pixel, mark) => {
      at = pixel.position_2d()
      if not gas.contains(at) { return none }
      span = mark.to - mark.from
      closest =
        mark.from + span * saturate((at - mark.from).dot(span) / max(span.length_squared(), 0.0001))
      mark.color.rgb().with_alpha(mark.color.a * look.cover((at - closest).length() - mark.radius))
    },
  )
}
