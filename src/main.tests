// These tests run the real main on a simulated machine.
import server/scenarios { CommandResult, run_command }

const hot_rules: Str = """
  measurements temperature, voltage
  max gap 5m
  alarm hot
    when temperature > 80
    for 10m
    clear when temperature < 75
  """

// Runs a test's commands on a machine that has a file named rules.
fn with_rules(rules_text: Str, scene: fn()) {
  scenarios.run(main, autostart: false, files: [("rules", rules_text)], scene)
}

test "check accepts good rules, even from a Windows editor" with scenarios {
  with_rules(each(hot_rules, "\u{feff}{hot_rules.replace("\n", "\r\n")}"), () => {
    expect run_command("check rules") == CommandResult { stdout: "1 alarm, and no problems.\n" }
  })
}

test "check says where each problem is" with scenarios {
  with_rules(hot_rules.replace("when temperature", "when temp"), () => {
    expect run_command("check rules") == CommandResult {
      exit_code: 1,
      stderr: """
        rules:4:8: unknown measurement `temp`: the measurements are temperature, voltage
        rules:6:14: unknown measurement `temp`: the measurements are temperature, voltage

        """,
    }
  })
}

test "a missing file or a wrong command line exits with 2" with scenarios {
  with_rules(hot_rules, () => {
    expect run_command("check x")
      == CommandResult { exit_code: 2, stderr: "alarms: \"x\": no such file or folder\n" }
    expect run_command(each("", "check", "rules")).exit_code == 2
    expect run_command("--help").stdout.contains("usage")
  })
}
