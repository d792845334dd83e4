// The command: it reads an exhibit, prints the plan of its zoom, and saves the frames.
import cli
import io
import system
import ./exhibit { Exhibit, ExhibitError }
import ./film { Film, TooShort, length }
import ./folder
import ./gaps { MaxRatio }
import ./pace { Pace, PerSecond }
import ./report
import ./visibility { has_object_too_small_to_see }

// Plans one continuous zoom past objects of very different sizes.
data Options {
  exhibit: cli.File,
  out: cli.File?,  // save the frames here, in place of any earlier ones. Without it, only plan
  time: Duration?,  // the running time, such as 90s or 2m30s. Without it, the shortest possible
  fps: PerSecond = 24,  // frames a second
  reading_speed: PerSecond = 15,  // characters that a visitor reads in a second
  gap: MaxRatio = 10.0,  // list neighbors that differ in size by more than this many times
}

Options is cli.Cli {
  exhibit as "EXHIBIT", out as "-o --out FOLDER", gap as "--gap RATIO"
}

spec fn is_as_asked(film: Film, options: Options) -> Bool {
  film.pace.frame_rate == options.fps
    and film.pace.reading_speed == options.reading_speed
    and if options.time is some(time) {
      film.scenes.sum(length) == time.micros() * options.fps / 1_000_000
    }
}

fn run(options: Options) {
  // A running time that's refused leaves the folder as it was.
  claim before folder.save(_, _) { options.time is none or Film.stretch_to returned _ }
  claim never uses files except [files.read, folder.save]

  // The film that's saved or printed is the one that the curator asked for.
  claim before folder.save(film, _) { is_as_asked(film, options) }
  claim before report.plan(film, _, _) { is_as_asked(film, options) }
  claim before gaps.find(_, max_ratio) { max_ratio == options.gap }

  // No film is saved or printed if an object would be under 2 pixels as its caption ends.
  claim before folder.save(film, _) { not has_object_too_small_to_see(film) }
  claim before report.plan(film, _, _) { not has_object_too_small_to_see(film) }

  if options.out is not none {
    folder.check_exhibit_name(options.exhibit.setting().path_text())
  }

  exhibit = Exhibit.parse(io.read(options.exhibit.path()))
  pace = Pace { frame_rate: options.fps, reading_speed: options.reading_speed }
  var film = Film.shortest(exhibit, pace)
  visibility.check(film)
  film.check_length()
  if options.time is some(time) { film.stretch_to(time) }
  if options.out is some(out) { folder.save(film, out.path()) }

  plan = report.plan(film, exhibit, options.gap)
  io.with_stdout(print => print(plan))
  for line in report.raised_holds(film) { io.print_error("krill: {line}") }
}

fn report_error(exit_code: u8, message: Str) -> u8 {
  io.report(exit_code, "krill: {system.unquoted_line(message)}")
}

fn main() -> u8 {
  // A run that's refused changes no file.
  claim if result is 1 | 2 { folder.save never called }
  claim never uses files except [files.read, folder.save]

  options = cli.read<Options>("krill") catch e { return cli.report(e) }
  run(options) catch failure {
    return match failure {
      TooShort(e) =>
        report_error(1, "the running time is too short: this exhibit needs {e.shortest}")
      ExhibitError(e) => report_error(2, "{options.exhibit.text()}: {e.message}")
      io.Error(e) => report_error(3, "{e}")
    }
  }

  0
}
