// Runs the real main on a simulated machine, for the tests in command/.
import server/scenarios { CommandResult, read_file, run_command, write_file }
import ./samples { Entry, entry, file_with }
import ./screening { Frame }

pub const sea = file_with(
  [
    entry("Whale", "30 m long", "M0 0h5v1z", caption: "It eats krill."),
    entry("Krill", "6 cm", "M0 0q2 2 4 0z", color: "#f80"),
    entry("Herring", "0.3 m", "M0 0a4 1 0 0 0 8 0z"),
  ],
  title: "Sea",
)

pub fn with_tool(scene: fn()) {
  scenarios.run(main, autostart: false, files: [("sea.json", sea)], scene)
}

pub fn run_on(entries: [Entry], options: Str = "") -> CommandResult {
  write_file("e.json", file_with(entries))
  run_command("e.json {options}")
}

pub fn saved_frame(number: Int) -> Frame {
  Frame.read(read_file("film/frame-{number.zero_pad(6)}.svg") else panic("it's saved"))
}

// Reads the end of a row of the running order, such as "91-134".
pub fn frame_range(row: Str) -> (Int, Int) {
  range = row.words().last() else panic("a row isn't blank")
  [first, last] = range.split('-').filter_map(number => number.to_int()) else panic("it's a range")
  (first, last)
}
