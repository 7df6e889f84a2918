// Times a busy kiosk's day, in which the directory is rebuilt as the flights change, and searched
// at every keystroke. Its arguments are the number of places and of searches. After --slips, every
// traveler slips and every search forgives. After --featured, one place in 200 is featured.

import random
import typeahead { Directory, Hit }
import ./travelers { Habit }
import ./world

const builds = 5

fn main() -> u8 {
  arguments = Env.args().map(argument => "{argument}")
  (has_slips, has_featured) = (arguments.has("--slips"), arguments.has("--featured"))
  (places, searches) = requested_load(arguments[Int(has_slips) + Int(has_featured)..]) else {
    Log.line("usage: bench [--slips] [--featured] [PLACES SEARCHES]")
    return 2
  }

  var entries = world.made_up_entries(places), rng = random.new(2), day = Day { has_slips }
  if has_featured { world.feature(edit entries, one_in: 200) }

  for build in 1..=builds {
    start = Clock.monotonic()
    directory = Directory(entries)
    day.building += Clock.monotonic() - start

    while day.searches < searches * build / builds {
      traveler = if has_slips {
        travelers.next_slipping_traveler(edit rng, entries)
      } else {
        travelers.next_traveler(edit rng, entries)
      }

      day.serve(directory, traveler)
    }

    world.change_flights(edit rng, edit entries)
  }

  day.report()
  0
}

fn requested_load(arguments: [Text]) -> (Size, Size)? {
  match arguments {
    [] => (10_000, 200_000)
    [places, searches] => (try positive(places.to_int()), try positive(searches.to_int()))
    else => none
  }
}

fn positive(number: Int?) -> Size? {
  if number is some(count) and count > 0 { Size.of(count) } else { none }
}

// `checksum` covers every field of every hit, so that two builds' answers can be compared.
type Day {
  has_slips: Bool,
  building: Duration = 0s,
  searching: [Duration; 4] = [0s; 4],
  slowest: Duration = 0s,
  searches: Int = 0,
  hits: Int = 0,
  checksum: u64 = 0,
}

fn Day.serve(edit self, directory: Directory, traveler: travelers.Traveler) {
  var typed = ""
  for char in traveler.typed {
    typed.push_char(char)
    start = Clock.monotonic()
    hits = directory.search(typed, forgive_slip: @has_slips)
    took = Clock.monotonic() - start
    @searching[Int(traveler.habit)] += took
    @slowest = max(@slowest, took)
    @searches += 1
    for hit in hits { @show(hit) }
  }
}

fn Day.show(edit self, hit: Hit) {
  @hits += 1
  for byte in hit.id.bytes { @mix(byte) }
  for number in [Int(hit.kind), hit.name.size, hit.matched.size, hit.fit.level, hit.score] {
    @mix(number)
  }

  for span in hit.highlights { @mix(span.start * 1000 + span.end) }
  if hit.left_out is some(span) { @mix(span.start * 1000 + span.end) }
}

fn Day.mix(edit self, number: Int) {
  @checksum = (@checksum.rotate_left(5) ^ u64(number)) *% 0x9e37_79b9_7f4a_7c15
}

// Times go to standard error, so that two builds print the same.
fn Day.report(self) {
  Console.print("{@searches} searches found {@hits} hits, with checksum {@checksum}")

  var total = 0s
  for took in @searching { total += took }
  Log.line("{builds} builds took {@building.ms()} ms")
  Log.line("searches took {total.ms()} ms, and the slowest {@slowest.micros()} us")
  for habit in Habit.all { Log.line("  {habit}: {@searching[Int(habit)].ms()} ms") }
}
