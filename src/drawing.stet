// The plan as an SVG picture: a side view, a graph of the clearance under it, and the findings.
import markup
import ./chart { Chart }
import ./label { Label }
import ./plan { Plan }
import ./span_labels
import ./terrain { Point }
import ./tower_labels { Caption }
import ./wording

const style: Html = embed "drawing_style.html"

// The page, from its top down, in pixels. Text is placed by its baseline.
const verdict_y = 36.0
const inputs_y = 58.0
const legend_y = 84.0
const side_view_top = 120.0
const side_view_height = 440.0
const between_charts = 60.0
const graph_height = 170.0
const under_graph = 32.0  // room for its axis's numbers
const paragraph_gap = 8.0
const sentence_spacing = 19.0
const bottom_margin = 30.0

const over_chart = 8.0  // from a chart's top to its heading

// Across the page, in pixels.
const margin = 80.0
const least_chart_width = 1040.0
const width_per_span = 130.0
const beside_end_towers = 45.0  // room for their labels
const after_longest_label = 10.0

// The room above what a chart shows, as a share of its height. The towers' labels need more.
const side_view_headroom = 0.18
const graph_headroom = 0.1

// An item of the legend is a sample, and then its meaning. These are in pixels.
const item_width = 210.0
const sample_width = 28.0
const sample_rise = 4.0  // from the baseline to the sample's middle
const shaded_sample_height = 14.0
const meaning_indent = 36.0

pub fn draw(plan: Plan) -> Text {
  towers = plan.site.towers
  ground = plan.site.ground.between(towers[0].top.x, towers[towers.size - 1].top.x)
  cable = plan.spans.flat_map(solved => solved.outline.lowest)
  gaps = plan.spans.flat_map(solved => gaps_under(plan, solved.outline.lowest))

  width = max(least_chart_width, width_per_span * F64(plan.spans.size))
  everything = ground + raised(ground, plan.site.clearance) + cable
  frame = fit(everything, side_view_headroom, blank(side_view_top, width, side_view_height))
  captions = tower_labels.arrange(List.filled_by(towers.size, i => caption(plan, i)), frame)
  side = captions.side
  levels = [0.0, plan.site.clearance].map(y => Point { x: ground[0].x, y })
  graph_top = side.bottom() + between_charts
  graph = fit(gaps + levels, graph_headroom, blank(graph_top, width, graph_height))
  clearances = span_labels.arrange(plan.spans, graph)

  verdict_style = if plan.passes() { "verdict" } else { "verdict bad" }
  var parts: List<Html> = [Label(verdict_style, margin, verdict_y, wording.verdict(plan)).html()]
  parts += legend() + side_view(plan, side, ground) + clearance_graph(plan, graph, gaps)
  parts += captions.leaders

  // These vary in length and place, and the page grows to hold them.
  var labels =
    [Label("", margin, inputs_y, wording.inputs(plan.site))] + captions.labels + clearances
  var y = graph.bottom() + under_graph
  for figure in clearances { y = max(y, figure.y) }
  for (kind, sentences) in [
    ("bad", wording.warnings(plan)),
    ("", wording.notes(plan)),
    ("heading", ["Assumptions"]),
    ("", wording.assumptions(plan.site)),
  ] {
    if not sentences.is_empty() { y += paragraph_gap }
    for sentence in sentences {
      y += sentence_spacing
      labels.push(Label(kind, margin, y, sentence))
    }
  }

  parts += labels.map(words => words.html())
  page_width = max(width + 2.0 * margin, label.right_edge(labels).ceil() + after_longest_label)
  page_height = y + bottom_margin
  picture: Html = """
    <svg xmlns="http://www.w3.org/2000/svg" width="{page_width}" height="{page_height}" viewBox="0 0 {page_width} {page_height}">
    {style}<rect width="100%" height="100%" fill="white"/>
    {parts}</svg>

    """
  picture.xml()
}

fn blank(top: F64, width: F64, height: F64) -> Chart {
  origin = Point { x: 0.0, y: 0.0 }
  Chart { low: origin, high: origin, left: margin, top, width, height }
}

// Sets a chart's range to hold the points, with a share of their height to spare above.
fn fit(points: [Point], headroom: F64, frame: Chart) -> Chart {
  var low = points[0], high = points[0]
  for point in points {
    low = Point { x: min(low.x, point.x), y: min(low.y, point.y) }
    high = Point { x: max(high.x, point.x), y: max(high.y, point.y) }
  }

  range = max(high.y - low.y, 1.0)
  beside = (high.x - low.x) * beside_end_towers / frame.width
  Chart {
    ..frame,
    low: Point { x: low.x - beside, y: low.y - 0.05 * range },
    high: Point { x: high.x + beside, y: high.y + headroom * range },
  }
}

fn raised(points: [Point], height: F64) -> List<Point> {
  points.map(point => Point { x: point.x, y: point.y + height })
}

fn gaps_under(plan: Plan, points: [Point]) -> List<Point> {
  pieces = terrain.segments(points).flat_map(piece => plan.site.ground.gaps_under(piece))
  [pieces[0].from] + pieces.map(piece => piece.to)
}

fn legend() -> List<Html> {
  middle = legend_y - sample_rise
  var parts = List<Html>(), x = margin
  for (kind, meaning) in [
    ("empty", "empty cable"),
    ("lowest", "lowest that it gets"),
    ("loaded", "load at its worst place"),
    ("limit", "clearance needed"),
  ] {
    parts.push("<polyline class='{kind}' points='{x},{middle} {x + sample_width},{middle}'/>\n")
    parts.push(Label("", x + meaning_indent, legend_y, meaning).html())
    x += item_width
  }

  (top, height) = (middle - shaded_sample_height / 2.0, shaded_sample_height)
  parts.push("<rect class='low' x='{x}' y='{top}' width='{sample_width}' height='{height}'/>\n")
  parts + [Label("", x + meaning_indent, legend_y, "too low").html()]
}

fn side_view(plan: Plan, side: Chart, ground: [Point]) -> List<Html> {
  scale = wording.fixed(side.exaggeration(), 2)
  heading = "Side view in meters, with heights drawn at {scale} times the scale of distances, "
    + "and the greatest force on each tower"
  base = [ground[ground.size - 1].x, ground[0].x].map(x => Point { x, y: side.low.y })

  var parts = side.grid()
  parts.push(Label("heading", margin, side_view_top - over_chart, heading).html())
  parts.push(side.polyline("earth", ground + base))
  parts += low_bands(plan, side)
  parts.push(side.polyline("ground", ground))
  parts.push(side.polyline("limit", raised(ground, plan.site.clearance)))
  for i, solved in plan.spans {
    parts.push(side.polyline("empty", solved.outline.empty))
    parts.push(side.polyline("lowest", solved.outline.lowest))
    if not plan.site.is_traveled(i) { continue }
    parts.push(side.polyline("loaded", solved.outline.at_worst))
    parts.push(side.dot("load", solved.clearance.shape.left.to))
  }

  for i, tower in plan.site.towers {
    post = if plan.supports[i].lifts_off() { "lifted" } else { "tower" }
    foot = Point { ..tower.top, y: tower.top.y - tower.height }
    parts.push(side.polyline(post, [foot, tower.top]))
  }

  parts
}

fn caption(plan: Plan, i: Int) -> Caption {
  (_, greatest) = plan.supports[i].range(force => force.magnitude())
  (kind, warning) = if plan.supports[i].lifts_off() {
    ("middle bad", ", lifts off")
  } else {
    ("middle", "")
  }

  Caption {
    top: plan.site.towers[i].top,
    style: kind,
    name: wording.tower_name(plan.site, i),
    force: "{wording.kilonewtons(greatest)} kN{warning}",
  }
}

fn clearance_graph(plan: Plan, graph: Chart, gaps: [Point]) -> List<Html> {
  var parts = graph.grid() + low_bands(plan, graph)
  heading = "Least clearance as the load travels, in meters, and the worst in each span"
  parts.push(Label("heading", margin, graph.top - over_chart, heading).html())
  for (kind, y) in [("ground", 0.0), ("limit", plan.site.clearance)] {
    parts.push(graph.polyline(kind, [Point { x: graph.low.x, y }, Point { x: graph.high.x, y }]))
  }

  parts.push(graph.polyline("lowest", gaps))
  for i, solved in plan.spans {
    kind = if plan.site.is_traveled(i) { "load" } else { "span" }
    parts.push(graph.dot(kind, solved.clearance.mark()))
  }

  parts
}

fn low_bands(plan: Plan, chart: Chart) -> List<Html> {
  stretches = plan.spans.flat_map(solved => solved.clearance.low_stretches)
  stretches.map(stretch => chart.band("low", stretch.from, stretch.to))
}
