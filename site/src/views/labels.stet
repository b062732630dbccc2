// The words that lie over the canvas. The viewBox is the stage, so places are in millimeters.
import ../bench { Tool, half_length, home_of }
import ../dial
import ../lab
import ../reading { Field }
import ../stage { size, top_left }

pub fn describe_field(field: Field) -> Text {
  if field == 0 { return "off" }
  "{field.abs()}% {if field > 0 { "toward you" } else { "away from you" }}"
}

pub view Labels() {
  <svg viewBox="{top_left.x} {top_left.y} {size.x} {size.y}">
    <text class="middle" x={dial.center.x} y={dial.center.y + 20}>
      "Magnet {describe_field(lab.field)}"
    </text>
    for tool in Tool.all {
      home = home_of(tool)
      <text x={home.x + half_length + 9} y={home.y + 1.4}>
        {tool.title}
        <tspan class="note" dx="1.5">{tool.note}</tspan>
      </text>
    }
  </svg>
}
