// warmest FILE...
//
// Loads daily station histories, and lists what can truthfully be said about today's weather.
import cli
import io
import screen_io { ScreenIo }
import system
import terminal
import time
import zone { Zone }
import extra/term_ui as ui
import ./app { App }
import ./history { Day, Town, Units }
import ./station_files { Archive }
import ./view

// Finds the true superlatives in today's weather. Each FILE is a CSV with a date column, any of
// high, low and rain, and a town column unless the file is named after its town.
data Options {
  files: Files,
  date: time.Date?,        // the day to report on, if not the latest one with a reading
  units: Units = :metric,  // what the files use: °C and mm, or °F and inches
}

type Files = List<cli.File> where it.size > 0

Options is cli.Cli {
  files as "FILE", date as "--date YYYY-MM-DD", units as "--units"
}

type Failure { message: Text }

// How long the program has to finish after a signal such as SIGTERM.
const time_to_stop = 5s

// Returns "Ashby" for "stations/Ashby.csv". The point in "St. Ives" doesn't start an extension.
fn file_stem(path: Str) -> Str {
  name = path.cut_last('/').1 else path
  (stem, some(extension)) = name.cut_last('.') else return name
  if extension.is_empty() or extension.has(' ') { name } else { stem }
}

fn load_towns(files: [cli.File], units: Units) -> List<Town> {
  var archive = Archive(units)
  for file in files {
    text = io.read_text(file.path()) catch e { fail Failure { message: "{e.unquoted()}" } }
    archive.add_file(text, file_stem(file.text())) catch e {
      fail Failure { message: "{file.text()}, line {e.line}: {e.reason}" }
    }
  }

  archive.into_towns()
}

fn today_in(local_zone: Zone) -> Day { local_zone.to_local(Clock.now()).date.day_number() }

fn load(options: Options, today: Day) -> App {
  towns = load_towns(options.files, options.units)
  day = options.date?.day_number()
    else history.latest_day(towns, today)
    else fail Failure { message: "the files have no readings up to today" }
  var shared_towns = List<Frozen<Town>>()
  for town in take towns { shared_towns.push(Frozen.of(town)) }
  App(shared_towns, day)
}

// Takes over the terminal, runs the view until it ends, and then puts the terminal back.
fn run_on_screen(edit app: App, local_zone: Zone) -> ui.Ending {
  // The screen goes to the terminal even if standard output is redirected.
  (ending, received) = terminal.take_over_output(() => {
    terminal.full_screen(time_to_stop, screen => with ScreenIo = screen.io() {
      ui.run(edit app, (edit draft, edit provider) => with ui.View = edit provider {
        // This redraws the title when midnight passes, even if no key is pressed.
        _ = ui.every("date", 1s)
        view.show(edit draft, today_in(local_zone))
      })
    })
  })

  // If a signal stopped the program, it exits by that signal once main has returned.
  if received is some(signal) { Signals.exit_with_signal(signal) }
  ending
}

fn main() -> u8 {
  options = cli.read<Options>("warmest") catch e { return cli.report(e) }
  local_zone = zone.local(system.time_zone()) catch e {
    return io.report(1, "warmest: {system.unquoted_line("{e}")}")
  }

  var app = load(options, today_in(local_zone)) catch e {
    return io.report(1, "warmest: {system.unquoted_line(e.message)}")
  }

  ending = run_on_screen(edit app, local_zone) catch e {
    return io.report(1, "warmest: can't use the terminal: {e}")
  }

  if ending is :interrupted { return 130 }  // as a shell reports Ctrl-C
  if app.chosen_sentence is some(sentence) { Console.print(sentence) }
  0
}
