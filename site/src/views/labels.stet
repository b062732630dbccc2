// The words that lie over the canvas. The viewBox is the stage, so places are in millimeters.
import ../bench { Isotope, Metal, Tool, half_length, home_of }
import ../dial
import ../lab
import ../stage { size, top_left }
import ./wording

pub view Labels() {
  <svg viewBox="{top_left.x} {top_left.y} {size.x} {size.y}">
    <text class="middle" x={dial.center.x} y={dial.center.y + 20}>
      "Magnet {wording.magnet(lab.field)}"
    </text>
    for metal in Metal.all {
      <ToolLabel tool={:plate(metal)} title={metal.title} note={metal.note}/>
    }
    for isotope in Isotope.all {
      emission = if lab.named.has(isotope.emits) { "{isotope.emits.name}s" } else { "what?" }
      <ToolLabel tool={:source(isotope)} title={isotope.title} note="gives off {emission}"/>
    }
  </svg>
}

view ToolLabel(tool: Tool, title: Str, note: Str) {
  home = home_of(tool)
  gap: F32 = if tool is :plate(_) { half_length + 9 } else { 8 }

  <text x={home.x + gap} y={home.y + 1.4}>{title}<tspan class="note" dx="1.5">{note}</tspan></text>
}
