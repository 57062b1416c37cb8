// These tests run the real main, with the real C library, on a simulated machine.
import server/scenarios { CommandResult, read_file, run_command, write_file }
import ./assumptions

const level = """
  cable 1 kg/m
  tension 50 kN at first
  load 500 kg
  clearance 4 m
  tower 0 10 West
  tower 100 10 East
  ground 0 0
  ground 100 0
  """

const out_of_date =
  "cableway: there's no plan, so the drawing wasn't saved, and any earlier one is out of date\n"

fn with_site(text: Str, scene: fn()) {
  scenarios.run(main, autostart: false, files: [("site", text)], scene)
}

fn run_site() -> CommandResult { run_command("site --drawing view.svg") }

test "a line that passes gets its clearance, its forces and the assumptions" with scenarios {
  // By the handbook's parabola, the sag is 0.245 m from the cable and 2.452 m from the load.
  expected = """
    Cable 1 kg/m, held at 50 kN at tower 1 (West). Load 500 kg. Clearance 4 m.

    PASSES: the cable keeps its clearance everywhere, and stays on every tower.

    Worst clearance as the load travels, in meters
    Span  From     To  Clearance    At  Load at  Verdict
    1-2    0.0  100.0       7.29  50.0     50.0  ok

    Force on each tower, in kN (along is toward the last tower)
                Cable   Empty  Empty         Traveling     Traveling  Greatest
    Tower     tension   along   down             along          down     force  Verdict
    1 (West)    50.00   50.00   0.49    49.71 to 50.00  0.49 to 5.39     50.29  ok
    2 (East)    50.00  -50.00   0.49  -50.00 to -49.71  0.49 to 5.39     50.29  ok

    Assumptions
    """
  with_site(level, () => {
    result = run_site()
    expect result == CommandResult { stdout: "{expected}\n{assumptions.held}\n" }
    expect result.stdout.contains("Stretch: none") and result.stdout.contains("Friction: none")
    expect (read_file("view.svg") else "").contains("PASSES")
  })
}

test "a low stretch between survey points is flagged" with scenarios {
  with_site(level.replace("clearance 4", "clearance 8"), () => {
    result = run_site()
    expect result.exit_code == 1
    expect result.stdout.contains("as planned.\nTOO LOW: span 1-2, from 24.4 m to 75.6 m.\n\n")
    expect (read_file("view.svg") else "").contains("TOO LOW: span 1-2, from 24.4 m to 75.6 m.")
    expect result.stdout.contains("Stretch: none") and result.stdout.contains("Friction: none")
  })
}

test "a rock is flagged though the comment before it ends in a carriage return" with scenarios {
  with_site(level.replace("ground 0 0", "ground 0 0 # the road\rground 50 5"), () => {
    result = run_site()
    expect result.exit_code == 1 and result.stdout.contains("TOO LOW: span 1-2")
  })
}

test "a tower that the cable lifts off is named" with scenarios {
  with_site(level.replace("tower 100", "tower 50 8 Dip\ntower 100"), () => {
    result = run_site()
    expect result.exit_code == 1
    expect result.stdout.contains("LIFT-OFF: the cable lifts off tower 2 (Dip).")
    expect result.stdout.contains("held down there, against 3.51 kN.")
  })
}

test "an end tower that's pulled up gets a note, and passes" with scenarios {
  with_site(level.replace("100 10 East", "100 30 East"), () => {
    result = run_site()
    expect result.exit_code == 0
    expect result.stdout.contains("Note: the cable pulls end tower 1 (West) upward")
  })
}

test "an overloaded cable fails" with scenarios {
  with_site(level + "\nstrength 149 kN factor 3", () => {
    result = run_site()
    expect result.exit_code == 1 and result.stdout.contains("OVERLOADED")
  })
}

test "a span that won't solve is named, and no answer is shown" with scenarios {
  with_site(level.replace("50 kN", "0.5 kN").replace("West", "W\u{1b}[2J"), () => {
    expect run_site() == CommandResult {
      exit_code: 3,
      stderr: "cableway: span 1-2, from tower 1 (W\u{fffd}[2J) to 2 (East), won't solve: "
        + "the tension is too low to hold up even the empty cable\n"
        + out_of_date,
    }

    expect read_file("view.svg") is none
  })
}

test "a tied-off span that wouldn't solve if it were held is named" with scenarios {
  with_site(level.replace("50 kN", "2 kN") + "\ntied with stiffness 21000 kN", () => {
    result = run_site()
    expect result.exit_code == 3 and result.stdout == "" and read_file("view.svg") is none
    expect result.stderr.contains("span 1-2, from tower 1 (West) to 2 (East), won't solve")
  })
}

const held_limit =
  "cableway: a tied-off line is only planned if it would also solve when held at that tension\n"

test "a slack, tied-off line is told that it has to solve when held" with scenarios {
  slack = """
    cable 0.3 kg/m
    tension 0.7 kN at first
    load 120 kg
    clearance 2 m
    tied with stiffness 3000 kN
    tower 0 4
    tower 30 4
    ground 0 0
    ground 30 0
    """
  with_site(slack, () => {
    expect run_site() == CommandResult {
      exit_code: 3,
      stderr: "cableway: span 1-2, from tower 1 to 2, won't solve: "
        + "the tension is too low to hold up the load at 3.3 m\n{held_limit}{out_of_date}",
    }
  })
}

test "a tied-off line is told of that limit just if it won't solve when held" with scenarios {
  set_time_limit(120s)

  // Held, the first two solve. Tied off, the second is stretched too far.
  (load, towers, exit_codes) = each(
    (10, "tower 10 10", (0, 0)),
    (10, "tower 100 4100", (0, 3)),
    (500, "tower 10 10\ntower 20 10", (3, 3)),
    (500, "tower 10 10\ntower 20 10\ntravel from tower 2 to tower 3", (3, 3)),
    (10, "tower 10 10\ntower 500 10", (3, 3)),
    (10, "tower 10 10\ntower 500 10\ntravel from tower 1 to tower 2", (3, 3)),
    (10, "tower 1e-200 100", (3, 3)),
  )
  text = "cable 1 kg/m\ntension 2 kN at first\nload {load} kg\nclearance 4 m\n"
    + "ground 0 0\nground 500 0\ntower 0 10\n{towers}"
  with_site(text, () => {
    held = run_site()
    write_file("site", "{text}\ntied with stiffness 41 kN")
    tied = run_site()
    expect (Int(held.exit_code), Int(tied.exit_code)) == exit_codes
    expect not held.stderr.contains(held_limit)
    if held.exit_code == 3 {
      expect tied.stderr == held.stderr.replace(out_of_date, held_limit + out_of_date)
    } else {
      expect not tied.stderr.contains(held_limit)
    }
  })
}

test "every span that won't solve is named, and those that solve aren't" with scenarios {
  // The two long spans weigh more than the tension can hold up.
  long_spans = """
    cable 1 kg/m
    tension 2 kN at first
    load 5 kg
    clearance 4 m
    tower 0 10
    tower 400 10
    tower 410 10
    tower 900 10
    ground 0 0
    ground 900 0
    """
  reason = "won't solve: the tension is too low to hold up even the empty cable"
  with_site(long_spans, () => {
    expect run_site() == CommandResult {
      exit_code: 3,
      stderr: "cableway: span 1-2, from tower 1 to 2, {reason}\n"
        + "cableway: span 3-4, from tower 3 to 4, {reason}\n"
        + out_of_date,
    }
  })
}

test "spans that aren't traveled are named too, if the tension reaches the stiffness"
    with scenarios {
  steep = """
    cable 1 kg/m
    tension 2 kN at first
    load 10 kg
    clearance 4 m
    tied with stiffness 40 kN
    travel from tower 1 to tower 2
    tower 0 10
    tower 100 10
    tower 200 20
    tower 300 4000
    tower 400 4100
    ground 0 0
    ground 400 0
    """
  reason = "won't solve: "
    + "the line's greatest tension reaches the cable's stiffness with the load at 0.0 m"
  with_site(steep, () => {
    expect run_site() == CommandResult {
      exit_code: 3,
      stderr: "cableway: span 1-2, from tower 1 to 2, {reason}\n"
        + "cableway: span 3-4, from tower 3 to 4, {reason}\n"
        + "cableway: span 4-5, from tower 4 to 5, {reason}\n"
        + out_of_date,
    }

    expect read_file("view.svg") is none
  })
}

test "a span that isn't traveled is named if it can't hold up the empty cable" with scenarios {
  long_tail = """
    cable 2 kg/m
    tension 5 kN at first
    load 50 kg
    clearance 4 m
    travel from tower 1 to tower 2
    tower 0 12
    tower 40 12
    tower 440 12
    ground 0 0
    ground 440 0
    """
  with_site(long_tail, () => {
    expect run_site() == CommandResult {
      exit_code: 3,
      stderr: "cableway: span 2-3, from tower 2 to 3, won't solve: "
        + "the tension is too low to hold up even the empty cable\n{out_of_date}",
    }

    expect read_file("view.svg") is none
  })
}

test "a mistake is reported with its line, and a missing file by its name" with scenarios {
  with_site(level.replace("500 kg", "500"), () => {
    expect run_site() == CommandResult {
      exit_code: 2,
      stderr: "cableway: line 3: expected a line like: load 1200 kg\n{out_of_date}",
    }

    expect run_command("x -d view.svg") == CommandResult {
      exit_code: 2,
      stderr: "cableway: \"x\": no such file or folder\n{out_of_date}",
    }

    expect read_file("view.svg") is none
  })
}

test "after a mistyped load, the earlier drawing is said to be out of date" with scenarios {
  with_site(level, () => {
    expect run_site().exit_code == 0
    earlier = read_file("view.svg")
    write_file("site", level.replace("500 kg", "2400kg"))
    expect run_site() == CommandResult {
      exit_code: 2,
      stderr: "cableway: line 3: expected a line like: load 1200 kg\n{out_of_date}",
    }

    expect read_file("view.svg") == earlier
  })
}

test "whatever is wrong with the site file, one warning follows the message" with scenarios {
  (path, text): (Str, List<u8>) = each(
    ("site", concat([level, "\ntower"])),
    ("site", concat([level.replace("clearance 4 m", "")])),
    ("site", concat([level.replace("ground 100", "ground 90")])),
    ("site", []),
    ("site", [0xff]),
    ("missing", []),
    ("site/below", []),
    (".", []),
  )
  with_site(level, () => {
    write_file("site", text)
    write_file("view.svg", "PASSES")
    result = run_command("{path} -d {each("view.svg", "site")}")
    expect result.exit_code == 2 and result.stdout == ""
    expect result.stderr.cut('\n').1 == out_of_date
    expect read_file("view.svg") == "PASSES"
  })
}

test "a mistake in the load's travel is reported with its line" with scenarios {
  order = "line 9: travel must be from one tower to a later one, and they're 1 to 2"
  (entries, message) = each(
    ("travel from tower 2 to tower 2", order),
    ("travel from tower 1 to tower 4", order),
    (
      "travel from tower 1 to tower 2\ntravel from tower 1 to tower 2",
      "line 10: travel is given twice",
    ),
  )
  with_site("{level}\n{entries}", () => {
    expect run_site()
      == CommandResult { exit_code: 2, stderr: "cableway: {message}\n{out_of_date}" }
  })
}

test "an empty cable that's too low is flagged, though its span isn't traveled" with scenarios {
  // The cable sags to 9.75 m over the rock.
  tail = "tower 200 10\nground 140 0\nground 150 6\nground 160 0\nground 200 0"
  with_site("{level}\n{tail}\ntravel from tower 1 to tower 2", () => {
    result = run_site()
    warning = "TOO LOW: span 2-3, from 149.5 m to 150.5 m."
    expect result.exit_code == 1 and result.stdout.contains("as planned.\n{warning}\n\n")
    expect result.stdout.contains("\n2-3   100.0  200.0       3.75  150.0        -  not traveled\n")
    expect (read_file("view.svg") else "").contains(warning)
  })
}

const wrong_unit =
  "the height must be in meters, with m or no unit, and a name can't begin with a unit"

test "a tower's height in feet isn't taken for meters" with scenarios {
  with_site(level.replace("10 West", "20 ft").replace("10 East", "20 ft"), () => {
    expect run_site()
      == CommandResult { exit_code: 2, stderr: "cableway: line 5: {wrong_unit}\n{out_of_date}" }
  })
}

test "a unit after a tower's height is refused, whatever stands around it" with scenarios {
  (towers, line_number) = each(
    ("tower 0 20 ft, Landing\ntower 100 20 ft, Knoll", 5),
    ("tower 0 6.1 Landing\ntower 100 20 (Foot)\u{a0}Knoll", 6),
    ("tower 0 20 meters 10\ntower 200 20 meters 10", 5),
    ("tower 0 20 -ft\ntower 100 20", 5),
  )
  with_site(on_plateau(towers), () => {
    expect run_site() == CommandResult {
      exit_code: 2,
      stderr: "cableway: line {line_number}: {wrong_unit}\n{out_of_date}",
    }

    expect read_file("view.svg") is none
  })
}

// A site on level ground at elevation 20, whose towers are on lines 5 and 6.
fn on_plateau(towers: Str) -> Text {
  "cable 1.9 kg/m\ntension 50 kN at first\nload 1200 kg\nclearance 4 m\n"
    + "{towers}\nground 0 20\nground 200 20\n"
}

test "a stray number after a tower's height isn't taken for its name" with scenarios {
  (towers, line_number) = each(
    ("tower 0 20 10\ntower 200 20 10", 5),
    ("tower 0 10 Landing\ntower 200 20 m 10m Ridge", 6),
    ("tower 0 10 -3.5\ntower 200 10", 5),
  )
  with_site(on_plateau(towers), () => {
    expect run_site() == CommandResult {
      exit_code: 2,
      stderr: "cableway: line {line_number}: "
        + "a tower takes a distance and a height, and its name can't begin like a number\n{out_of_date}",
    }

    expect read_file("view.svg") is none
  })
}

test "a drawing that can't be saved isn't blamed on the plan" with scenarios {
  with_site(level, () => {
    expect run_command("site -d missing/view.svg") == CommandResult {
      exit_code: 2,
      stderr: "cableway: \"missing/view.svg\": no such file or folder\n",
    }
  })
}

test "the drawing can't replace the site file" with scenarios {
  with_site(level, () => {
    expect run_command("site -d {each("site", "./site")}") == CommandResult {
      exit_code: 2,
      stderr: "cableway: the drawing would overwrite the site file\n",
    }

    expect read_file("site") == level
  })
}
