import ../rules/chart { Chart }
import ../rules/clashes { Clash }
import ../rules/desk { Desk }
import ../rules/sketch { Point }
import ../rules/vision { Vision }
import ../state/brush
import ./marks { Mark }

// A small picture of a chart, with a numbered flag on each clash.
pub view Preview(desk: Desk, chart: Chart, lens: Vision, flagged: [Clash]) {
  live shapes = sketch.shapes(chart)

  <svg
    class="preview"
    viewBox="0 0 {sketch.width} {sketch.height}"
    role="img"
    aria-label="{chart.layout.label} preview"
  >
    for at, shape in @shapes key at {
      color = lens.see(desk.color_of(shape.subject))
      // The legend has a button for each subject, which the keyboard can reach.
      <g
        role="presentation"
        data-subject={Int(shape.subject)}
        on.pointerenter={brush.aim(shape.subject)}
        on.pointerleave={brush.aim(none)}
        on.click={brush.choose(shape.subject)}
      >
        <Mark
          points={coordinates(shape.points)}
          layout={chart.layout}
          color={color}
          pattern={chart.pattern_of(shape.subject)}
        />
      </g>
    }
    if chart.layout == :map {
      for at, id in chart.subjects key id {
        spot = sketch.capital(chart, at)
        color = lens.see(desk.color_of(id))
        is_patterned = chart.pattern_of(id) != :plain
        if is_patterned {
          plate = coordinates(sketch.nameplate(chart, at))
          <g class="nameplate">
            <Mark points={plate} layout={chart.layout} color={color} pattern={:plain}/>
          </g>
        }
        <text
          class="initials"
          x={spot.x}
          y={spot.y}
          style.fill="{vision.readable_on(color)}"
          style.stroke="{color}"
          class.outlined={is_patterned}
        >
          {desk.subjects[id].name.first_chars(3)}
        </text>
      }
    }
    for at, clash in flagged {
      spot = sketch.meeting_point(chart, clash.pair)
      <g class="flag">
        <circle cx={spot.x} cy={spot.y} r={sketch.flag_radius}/>
        <text x={spot.x} y={spot.y}>"{at + 1}"</text>
      </g>
    }
  </svg>
}

fn coordinates(points: [Point]) -> Text {
  points.map(point => "{point.x.to_fixed(1)},{point.y.to_fixed(1)}").join(" ")
}
