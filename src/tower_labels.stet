// Places each tower's name and force over it, or if they're crowded there, in a row above the
// chart.
import markup
import ./chart { Chart }
import ./label { Area, Label }
import ./terrain { Point }

// In pixels.
const usual_rise = 30.0  // from a tower's top to its force's baseline
const label_spacing = 16.0
const row_gap = 12.0

// `top` is the tower's, in meters.
pub data Caption { top: Point, style: Text, name: Text, force: Text }

// `side` is the chart, moved down as far as the row needs.
pub data Layout { side: Chart, labels: List<Label>, leaders: List<Html> }

// The captions are in order along the line.
pub fn arrange(captions: [Caption], frame: Chart) -> Layout {
  is_crowded = find_crowded(captions, frame)
  var crowded = List<Caption>(), roomy = List<Caption>()
  for i, caption in captions {
    if is_crowded[i] { crowded.push(caption) } else { roomy.push(caption) }
  }

  // A leader goes straight up to the top of the chart, and slants from there to its caption. Each
  // climbs by at least 1 in 4, or they'd run together.
  middles = spread(crowded, frame)
  var climb = label_spacing
  for i, caption in crowded {
    climb = max(climb, (middles[i] - frame.x(caption.top.x)).abs() / 4.0)
  }

  baseline = frame.top + 2.0 * label_spacing
  row_bottom = baseline + 4.0
  side = if crowded.is_empty() { frame } else { Chart { ..frame, top: row_bottom + climb.ceil() } }

  var labels = roomy.flat_map(caption => caption.over_tower(side)), leaders = List<Html>()
  for i, caption in crowded {
    labels += caption.at(middles[i], baseline)
    x = side.x(caption.top.x)
    points = "{x},{side.y(caption.top.y)} {x},{side.top} {middles[i].round_to(2)},{row_bottom}"
    leaders.push("<polyline class='leader' points='{points}'/>\n")
  }

  Layout { side, labels, leaders }
}

// Returns whether each caption has to leave its usual place.
fn find_crowded(captions: [Caption], frame: Chart) -> List<Bool> {
  areas = captions.map(caption => caption.usual_area(frame))
  taken = areas + frame.axis_numbers().map(number => number.area())
  var is_crowded = List.filled(captions.size, false), leaving = List<Int>()
  for i, area in areas {
    if area.is_crowded_in(taken) or area.left < 0.0 or area.top < frame.top { leaving.push(i) }
  }

  // Any caption that a leader would run through has to leave too.
  while leaving.pop() is some(i) {
    if is_crowded[i] { continue }
    is_crowded[i] = true
    x = frame.x(captions[i].top.x)
    leader = Area { left: x, right: x, top: frame.top, bottom: frame.y(captions[i].top.y) }
    for other, area in areas {
      if area.overlaps(leader) { leaving.push(other) }
    }
  }

  is_crowded
}

// Returns the middle of each caption in the row. They keep their order, so no two leaders cross,
// and the row only passes the end of the chart if it's full.
fn spread(captions: [Caption], frame: Chart) -> List<F64> {
  widths = captions.map(caption => caption.usual_area(frame).width() + row_gap)
  var middles = captions.map(caption => frame.x(caption.top.x))
  var right = frame.left + frame.width
  for i, width in reverse widths {
    middles[i] = min(middles[i], right - width / 2.0)
    right = middles[i] - width / 2.0
  }

  var left = frame.left
  for i, width in widths {
    middles[i] = max(middles[i], left + width / 2.0)
    left = middles[i] + width / 2.0
  }

  middles
}

fn Caption.at(self, middle: F64, baseline: F64) -> List<Label> {
  [
    Label(@style, middle, baseline - label_spacing, @name),
    Label.figure(@style, middle, baseline, @force),
  ]
}

fn Caption.over_tower(self, side: Chart) -> List<Label> {
  @at(side.x(@top.x), side.y(@top.y) - usual_rise)
}

fn Caption.usual_area(self, side: Chart) -> Area {
  labels = @over_tower(side)
  labels[0].area().joined(labels[1].area())
}
