// How the command reads a rule file, and what it says of one that it rejects.
import server/scenarios { CommandResult, run_command, write_file }
import ../main { expect_rejection, expect_run, hot_readings, hot_rules, printed, with_rules }

table LineEnd | text: Str {
  lf          | "\n"
  cr_lf       | "\r\n"
  cr          | "\r"
}

test "check accepts good rules, even from a Windows editor" with scenarios {
  with_rules(each(hot_rules, "\u{feff}{hot_rules.replace("\n", "\r\n")}"), () => {
    expect run_command("check rules") == CommandResult { stdout: "1 alarm, and no problems.\n" }
  })
}

test "check accepts 0 with no unit, and a range with one end that always holds" with scenarios {
  rules_text = """
    measurements f, v
    max gap 5m
    alarm grid when f > 51 or f < 49 for 0
    alarm flat when 0 <= abs(v) < 5
    """

  with_rules(rules_text, () => {
    expect run_command("check rules") == printed("2 alarms, and no problems.\n")
  })
}

test "a comment ends at a lone CR, and doesn't hide the alarms after it" with scenarios {
  with_rules(
    "{hot_rules}\n# The worst case\nalarm fire when temperature > 120".replace("\n", "\r"),
    () => {
      expect run_command("check rules") == CommandResult { stdout: "2 alarms, and no problems.\n" }
    },
  )
}

test "line ends and comments change neither the rules nor the line of a problem" (
  endings: [(LineEnd, Bool); 7],
  has_mistake: Bool,
) with scenarios {
  last_line = "alarm fire when {if has_mistake { "heat" } else { "temperature" }} > 89"
  var plain = "", drawn = ""
  for at, line in "{hot_rules}\n{last_line}".lines() {
    (ending, has_comment) = endings[at]
    plain.add("{line}\n")
    drawn.add("{line}{if has_comment { " # for 1h" } else { "" }}{ending.text}")
  }

  with_rules(plain, () => {
    expected = run_command("run rules -", input: hot_readings())
    expect expected.exit_code == if has_mistake { 1 } else { 0 }
    write_file("rules", drawn)
    expect run_command("run rules -", input: hot_readings()) == expected
  })
}

test "check says where each problem is" with scenarios {
  with_rules(hot_rules.replace("when temperature", "when temp"), () => {
    expect run_command("check rules") == CommandResult {
      exit_code: 1,
      stderr: """
        rules:4:8: unknown measurement `temp`: the measurements are temperature, voltage
        rules:6:14: unknown measurement `temp`: the measurements are temperature, voltage

        """,
    }
  })
}

test "nothing runs on contradictory rules" with scenarios {
  with_rules(hot_rules.replace("75", "85"), () => {
    expect run_command("run rules -", input: hot_readings()) == CommandResult {
      exit_code: 1,
      stderr: "rules:6:14: alarm `hot` contradicts itself: it would both fire and clear when temperature is 81\n",
    }
  })
}

test "an unknown measurement is reported before the readings are looked at" with scenarios {
  expect_run("measurements t\nmax gap 5m\nalarm hot when temp > 80\n", "oops\n", CommandResult {
    exit_code: 1,
    stderr: "rules:3:16: unknown measurement `temp`: the measurements are t\n",
  })
}

test "a range that can never be true is rejected, even as one side of an `or`" with scenarios {
  expect_rejection(
    "measurements t, v\nmax gap 5m\nalarm odd when v > 900 or 80 < t < 70\n",
    "rules:3:27: alarm `odd` contradicts itself: this condition can never be true\n",
  )
}

test "swapped signs are rejected, even in one part of a condition" with scenarios {
  (rules_text, position) = each(
    (
      "measurements p, f\nmax gap 5m\nalarm a\n  when p > 1000 and (f > 49.5 or f < 50.5)\n",
      "4:22",
    ),
    (
      "measurements t, code\nmax gap 5m\nalarm a\n  when t > 80\n  clear when t < 75 and (code != 3 or code != 4)\n",
      "5:26",
    ),
  )

  expect_rejection(
    rules_text,
    "rules:{position}: alarm `a` contradicts itself: this condition is always true\n",
  )
}

test "a bad or repeated clearing time is rejected, and a good one excuses no contradiction"
    with scenarios {
  start = "measurements t\nmax gap 5m\nalarm hot\n  when t > 80\n"
  (rest, part_of_message) = each(
    ("  clear when t < 75\n  for 10m\n  for 5m\n", "rules:7:3:"),
    ("  clear when t < 75\n  for 10\n", "rules:6:7:"),
    ("  clear when t < 85\n  for 10m\n", "contradicts"),
  )

  expect_rejection("{start}{rest}", part_of_message)
}
