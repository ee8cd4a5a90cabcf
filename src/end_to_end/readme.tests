// README.md's examples run as they're shown.
import server/scenarios { run_command, write_file }
import ../main { printed, with_rules }

const readme: [u8] = embed "../../README.md"
const examples = embed "../../examples/"

// Returns what's in the first fenced block after README.md shows a command.
fn shown_after(command: Str) -> Text {
  text = readme.utf8() else panic("README.md is UTF-8")
  (_, some(rest)) = text.cut_text("tmp/alarms {command}\n") else panic("README.md shows it")
  rest.split_text("```\n").get(1) else panic("README.md shows what it prints")
}

fn with_examples(scene: fn()) {
  with_rules("", () => {
    for (name, contents) in examples { write_file("examples/{name}", contents) }
    scene()
  })
}

test "the README's first example passes the check" with scenarios {
  with_examples(() => {
    expect run_command("check examples/farm.rules") == printed("3 alarms, and no problems.\n")
  })
}

test "each example in the README prints the report that's shown" with scenarios {
  command = each(
    "run examples/farm.rules examples/readings.csv",
    "run examples/clearing.rules examples/clearing.csv",
    "run examples/peers.rules examples/peers.csv",
    "run examples/dead.rules examples/dead.csv",
  )
  with_examples(() => { expect run_command(command) == printed(shown_after(command)) })
}
