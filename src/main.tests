// These tests run the real main on a simulated machine.
import server/scenarios { CommandResult, run_command }

const level = """
  cable 1 kg/m
  tension 50 kN at first
  load 500 kg
  clearance 4 m
  tower 0 10 West
  tower 100 10 East
  ground 0 0
  ground 100 0
  """

fn with_site(text: Str, scene: fn()) {
  scenarios.run(main, autostart: false, files: [("site", text)], scene)
}

test "a site is read" with scenarios {
  with_site(level, () => {
    expect run_command("site") == CommandResult { stdout: "2 towers on 2 survey points\n" }
  })
}

test "a mistake is reported with its line, and a missing file by its name" with scenarios {
  with_site(level.replace("500 kg", "500"), () => {
    expect run_command("site") == CommandResult {
      exit_code: 2,
      stderr: "cableway: line 3: expected a line like: load 1200 kg\n",
    }

    expect run_command("x")
      == CommandResult { exit_code: 2, stderr: "cableway: \"x\": no such file or folder\n" }
  })
}
