// Times searches of a made-up directory. Its one argument is the number of places.

import typeahead { Directory, Entry }
import unicode
import extra/timing
import ./world

const default_places = 10_000

const samples = [
  "s", "san", "sfran", "ua901", "airport", "intl air", "tnrtnl", "qqq", "мскв", "机场",
]

fn main() -> u8 {
  places = requested_places() else {
    Log.line("usage: bench [PLACES]")
    return 2
  }

  entries = world.made_up_entries(places)
  start = Clock.monotonic()
  directory = Directory(entries)
  Console.print("{places} places were indexed in {Clock.monotonic() - start}")

  time_keystrokes(directory, entries)
  time_samples(directory)
  0
}

fn requested_places() -> Size? {
  match Env.args() {
    [] => default_places
    [count] => if count.to_int() is some(places) and places > 0 { Size.of(places) } else { none }
    else => none
  }
}

// Types an alias of each of the last places a character at a time, so no search repeats the last.
fn time_keystrokes(directory: Directory, entries: [Entry]) {
  var times = List<Duration>(), hits = 0
  for entry in entries.last_items(1000) {
    for count in 1..=unicode.grapheme_count(entry.aliases[0]) {
      typed = unicode.first_graphemes(entry.aliases[0], count)
      start = Clock.monotonic()
      hits += directory.search(typed).size
      times.push(Clock.monotonic() - start)
    }
  }

  times.sort()
  Console.print("{times.size} keystrokes found {hits} hits")
  for percent in [50, 99, 100] {
    Console.print("  {percent}% took at most {times[(times.size - 1) * percent / 100]}")
  }
}

fn time_samples(directory: Directory) {
  cases = samples.map(typed => (typed, timing.inputs([typed])))
  report = timing.run(timing.Options { time_per_case: 200ms, rounds: 20 }, (edit bench) => {
    for (name, inputs) in cases { bench.time(name, inputs, typed => directory.search(typed)) }
  })

  Console.print(report.text())
}
