// The plan as text.
import unicode { Align }
import ./plan { Plan }
import ./wording { fixed, kilonewtons }

pub fn write(plan: Plan) -> Text {
  findings = [Text(wording.verdict(plan))] + wording.warnings(plan) + wording.notes(plan)
  sections = [
    wording.inputs(plan.site) + "\n",
    findings.join("\n") + "\n",
    "Worst clearance as the load travels, in meters\n" + span_table(plan),
    "Force on each tower, in kN (along is toward the last tower)\n" + tower_table(plan),
    "Assumptions\n" + wording.assumptions(plan.site).join("\n") + "\n",
  ]
  sections.join("\n")
}

fn span_table(plan: Plan) -> Text {
  var rows: List<List<Text>> = [["Span", "From", "To", "Clearance", "At", "Load at", "Verdict"]]
  for i, solved in plan.spans {
    found = solved.clearance
    is_traveled = plan.site.is_traveled(i)
    rows.push([
      wording.span_name(i),
      fixed(plan.site.towers[i].top.x, 1),
      fixed(plan.site.towers[i + 1].top.x, 1),
      wording.clearance(found.worst.y),
      fixed(found.at, 1),
      if is_traveled { fixed(found.shape.load_x(), 1) } else { "-" },
      if not is_traveled {
        "not traveled"
      } else if found.low_stretches.is_empty() {
        "ok"
      } else if found.worst.y < 0.0 {
        "ON THE GROUND"
      } else {
        "TOO LOW"
      },
    ])
  }

  format(rows)
}

fn tower_table(plan: Plan) -> Text {
  var rows: List<List<Text>> = [
    ["", "Cable", "Empty", "Empty", "Traveling", "Traveling", "Greatest"],
    ["Tower", "tension", "along", "down", "along", "down", "force", "Verdict"],
  ]
  for i, tower in plan.supports {
    empty = tower.empty.total()
    (_, greatest) = tower.range(force => force.magnitude())
    rows.push([
      wording.tower_name(plan.site, i),
      if tower.is_tied {
        force_range((tower.tension, tower.greatest_tension()))
      } else {
        kilonewtons(tower.tension)
      },
      kilonewtons(empty.x),
      kilonewtons(-empty.y),
      force_range(tower.range(force => force.x)),
      force_range(tower.range(force => -force.y)),
      kilonewtons(greatest),
      if tower.lifts_off() {
        "LIFT-OFF"
      } else if tower.is_pulled_up() {
        "pulled up"
      } else {
        "ok"
      },
    ])
  }

  format(rows)
}

fn force_range(range: (F64, F64)) -> Text { "{kilonewtons(range.0)} to {kilonewtons(range.1)}" }

// Each row has a name, then numbers, and then a verdict.
fn format(rows: [List<Text>]) -> Text {
  numbers = List.filled(rows[rows.size - 1].size - 2, Align.right)
  unicode.format_table(rows, [Align.left] + numbers)
}
