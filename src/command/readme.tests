// The example in README.md has to run as it's shown.
import server/scenarios { CommandResult, run_command, write_file }
import ../main { with_tool }

const readme: Str = embed "../../README.md"

// Returns the text of each fenced block that's marked with a language.
fn blocks(language: Str) -> List<Text> {
  readme.split_text("```{language}\n").list()[1..].map(rest => copy rest.cut_text("```").0)
}

fn plan_only(exhibit: Str) -> CommandResult {
  write_file("small-fry.json", exhibit)
  run_command("small-fry.json")
}

test "the README's exhibit gives the plan that it shows" with scenarios {
  set_time_limit(120s)
  command = blocks("sh")[0].lines()[1].trim_prefix("tmp/krill ")
  with_tool(() => {
    write_file("small-fry.json", blocks("json")[0])
    expect run_command(command) == CommandResult { stdout: blocks("text")[0] }
  })
}

test "the README's changes to its exhibit do what it says" with scenarios {
  exhibit = blocks("json")[0]
  text = `, "text": "It is as tall as {times} sardines."`
  with_tool(() => {
    expect plan_only(exhibit.replace(`"5s"`, `"1s"`)).stderr == blocks("text")[1]
    for fields in ["", `, "as": "Buoy"`] {
      plan = plan_only(exhibit.replace(text, fields)).stdout
      words = plan.cut_text("copies drawn: ").1 else panic("the buoy has a comparison")
      expect readme.contains("\"{words.trim()}\"")
    }
  })
}
