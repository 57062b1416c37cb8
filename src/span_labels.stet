// Places each span's worst clearance under its dot on the graph, or further down if that's taken.
import ./chart { Chart }
import ./label { Area, Label }
import ./solved_span { SolvedSpan }
import ./wording

// In pixels.
const spacing = 4.0

pub fn arrange(spans: [SolvedSpan], graph: Chart) -> List<Label> {
  figures = spans.map(solved => under_dot(solved, graph))
  areas = figures.map(figure => figure.area())
  var taken = graph.axis_numbers().map(number => number.area())
  all_areas = areas + taken

  // These stay as they are, and the others find room around them.
  var is_clear = List<Bool>()
  for i, area in areas {
    (left, right) = ends(spans[i], graph)
    is_clear.push(area.width() <= right - left and not area.is_crowded_in(all_areas))
    if is_clear[i] { taken.push(area) }
  }

  var labels = List<Label>()
  for i, figure in figures {
    if is_clear[i] {
      labels.push(figure)
      continue
    }

    // Its place isn't enough to show whose it is, so its span is named beside it.
    name = Label.figure("span", areas[i].right + spacing, figure.y, "span {wording.span_name(i)}")
    wanted = areas[i].joined(name.area())
    drop = drop_to_clear(wanted, taken)
    taken.push(wanted.lowered(drop))
    labels += [figure, name].map(words => words.lowered(drop))
  }

  labels
}

fn ends(solved: SolvedSpan, graph: Chart) -> (F64, F64) {
  (graph.x(solved.empty.from.x), graph.x(solved.empty.to.x))
}

fn under_dot(solved: SolvedSpan, graph: Chart) -> Label {
  worst = solved.clearance.mark()
  style = if solved.clearance.low_stretches.is_empty() { "middle" } else { "middle bad" }

  // Two spans can be at their worst at the same tower, so each label keeps inside its own span.
  (left, right) = ends(solved, graph)
  inset = min(30.0, (right - left) / 2.0)
  x = graph.x(worst.x).clamp(left + inset, right - inset)
  Label.figure(style, x, graph.y(worst.y) + 19.0, "{wording.clearance(worst.y)} m")
}

// Returns how far down an area has to go to find room. Going from the top down, it can't be pushed
// onto one that it has already cleared.
fn drop_to_clear(area: Area, taken: [Area]) -> F64 {
  var drop = 0.0
  for other in taken.sorted_by(each => each.top) {
    if area.lowered(drop).overlaps(other) { drop = other.bottom + spacing - area.top }
  }

  drop
}
