// These tests run the real main on a simulated machine.
import server/scenarios { CommandResult, run_command, write_file }

const sea = """
  \{"title": "Sea", "objects": [
    \{"name": "Whale", "size": "30 m long", "outline": "M0 0h5v1z", "caption": "It eats krill."},
    \{"name": "Krill", "size": "6 cm", "outline": "M0 0q2 2 4 0z", "color": "#f80"},
    \{"name": "Herring", "size": "0.3 m", "outline": "M0 0a4 1 0 0 0 8 0z"}
  ]}
  """

fn with_tool(scene: fn()) {
  scenarios.run(main, autostart: false, files: [("sea.json", sea)], scene)
}

test "it prints the plan" with scenarios {
  stdout = """
    Object   Size
    Krill    6 cm
    Herring  0.3 m
    Whale    30 m long

    """
  with_tool(() => { expect run_command("sea.json") == CommandResult { stdout } })
}

test "a missing or mistaken exhibit is reported" with scenarios {
  with_tool(() => {
    expect run_command("x")
      == CommandResult { exit_code: 3, stderr: "krill: \"x\": no such file or folder\n" }
    write_file("typo.json", sea.replace("caption", "captoin"))
    problem = "\"objects[0]\": line 2: captoin isn't allowed here. Did you mean caption?"
    expect run_command("typo.json")
      == CommandResult { exit_code: 2, stderr: "krill: typo.json: {problem}\n" }
  })
}

test "an exhibit may begin with a byte-order mark" with scenarios {
  with_tool(() => {
    write_file("marked.json", "\u{feff}{sea}")
    expect run_command("marked.json") == run_command("sea.json")
  })
}
