// README.md's examples run as they're shown.
import server/scenarios { run_command, write_file }
import ../main { printed, with_rules }

const readme: [u8] = embed "../../README.md"
const examples = embed "../../examples/"

// Returns what's in the first fenced block after README.md shows a command.
fn shown_after(command: Str) -> Text {
  text = readme.utf8() else panic("README.md is UTF-8")
  (_, some(rest)) = text.cut_text("tmp/alarms {command}\n") else panic("README.md shows it")
  rest.split_text("```\n").get(1) else panic("README.md shows what it prints")
}

fn with_examples(scene: fn()) {
  with_rules("", () => {
    for (name, contents) in examples { write_file("examples/{name}", contents) }
    scene()
  })
}

test "each example in the README prints what's shown" with scenarios {
  command = each(
    "run examples/farm.rules examples/readings.csv",
    "check examples/farm.rules",
    "run examples/clearing.rules examples/clearing.csv",
    "run examples/peers.rules examples/peers.csv",
    "run examples/dead.rules examples/dead.csv",
  )
  with_examples(() => { expect run_command(command) == printed(shown_after(command)) })
}

test "the README shows the whole of its first example's files" {
  wanted = each("farm.rules", "readings.csv")
  (_, contents) = examples.first_where(file => file.0 == wanted) else panic("that's an example")
  expect readme.contains(concat(["```\n", contents, "```\n"]))
}
