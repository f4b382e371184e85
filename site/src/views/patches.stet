// Small patches of color that go beside a name.
import colors { Color }

pub view Chip(color: Color) {
  <span class="color-chip" style.background-color="{color}"></span>
}

// Two colors with nothing between them, as they'd meet in a chart.
pub view Seam(left: Color, right: Color) {
  <span class="seam">
    <span style.background-color="{left}"></span>
    <span style.background-color="{right}"></span>
  </span>
}
