// A subject's color and pattern, as a chart draws them.
import colors { Color }
import ../rules/chart { Chart, Layout, Pattern, SubjectId }
import ../rules/texture { Tile }
import ./patches { Chip }

// One line or area in a picture.
pub view Mark(points: Str, layout: Layout, color: Color, pattern: Pattern) {
  if layout == :lines {
    if pattern != :plain {
      // The first line is unseen, and lets a color be dropped between the dashes.
      <polyline points={points} stroke="transparent" stroke-width={texture.edge_width}/>
      <polyline
        points={points}
        stroke={texture.edge_color}
        stroke-width={texture.edge_width}
        stroke-dasharray={texture.dashes(pattern)}
      />
    }
    <polyline
      points={points}
      style.stroke="{color}"
      stroke-width={texture.line_width}
      stroke-dasharray={texture.dashes(pattern)}
    />
  } else {
    <polygon points={points} style.fill="{color}" style.stroke="{color}"/>
    if texture.tile(pattern, color) is some(tile) {
      <polygon points={points} fill={tile.paint} stroke={tile.paint}/>
    }
  }
}

// The page draws these once, unseen, for every Mark to use.
pub view Tiles() {
  <svg class="tiles" aria-hidden="true">
    for tile in Tile.all {
      <pattern
        id={tile.name}
        width={texture.tile_size}
        height={texture.tile_size}
        patternUnits="userSpaceOnUse"
        patternTransform="rotate(45)"
      >
        <path d={tile.path} fill={tile.ink}/>
      </pattern>
    }
  </svg>
}

// It goes beside a name, where a chip is too small to show a pattern.
pub view Sample(layout: Layout, color: Color, pattern: Pattern) {
  points = if layout == :lines { texture.sample_line } else { texture.sample_area }

  <span class="sample" class.area={layout != :lines}>
    <svg viewBox="0 0 {texture.sample_width} {texture.sample_height}" aria-hidden="true">
      <Mark points={points} layout={layout} color={color} pattern={pattern}/>
    </svg>
  </span>
}

// Once a chart has a pattern, its plain subjects get samples too, to compare with.
pub view LegendMark(chart: Chart, id: SubjectId, color: Color) {
  if chart.patterns.is_empty() {
    <Chip color={color}/>
  } else {
    <Sample layout={chart.layout} color={color} pattern={chart.pattern_of(id)}/>
  }
}
