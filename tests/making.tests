// Generates entries from an alphabet, and things to type that are likely to match them.

import random { Rng }
import typeahead { Entry, Kind }
import ./alphabets { pieces }
import ./plain_reading { characters, fold }

pub type Maker { pub rng: Rng, alphabet: List<Text> }

pub fn Maker.new(seed: u64, alphabet: [Text]) -> Maker { Maker { rng: random.new(seed), alphabet } }

pub fn Maker.text(edit self, most: Size) -> Text {
  List.filled_by(@rng.below(most + 1), _ => @alphabet[@rng.below(@alphabet.size)]).join("")
}

const airlines = pieces("BA |BA |BA|ba-|B1|B1 |1A|BAN| B A |ЯБ |1Я|ÁＡ|B |")
const flight_endings = pieces("|||A| 1")

pub fn Maker.flight(edit self) -> Text {
  number = if @rng.chance(0.8) { @rng.below(12) } else { [100, 1000, 10_001][@rng.below(3)] }
  digits = number.zero_pad(@rng.below(6))
  airlines[@rng.below(airlines.size)]
    + (if @rng.chance(0.8) { digits } else { digits.replace("0", "٠").replace("1", "١") })
    + flight_endings[@rng.below(flight_endings.size)]
}

pub fn Maker.entries(edit self, count: Size, name_size: Size) -> List<Entry> {
  List.filled_by(count, number => Entry {
    id: "{number}",
    kind: Kind.all[@rng.below(Kind.all.size)],
    name: "{@text(name_size)}a",
    aliases: List.filled_by(@rng.below(4), _ => @text(name_size)),
    codes: List.filled_by(@rng.below(3), _ => @text(3)),
    flights: List.filled_by(@rng.below(2), _ => @flight()),
  })
}

// Any few characters, any flight, or one of an entry's texts with some characters left out.
pub fn Maker.query(edit self, entries: [Entry]) -> Text {
  entry = @rng.choice(entries) else return @text(6)
  if @rng.chance(0.45) { return @text(6) }
  if @rng.chance(0.15) { return @flight() }

  texts = [entry.name] + entry.aliases + entry.codes + entry.flights
  (text, share) = (texts[@rng.below(texts.size)], [0.3, 0.8, 1.0][@rng.below(3)])
  var typed = ""
  for span in characters(text) {
    if @rng.chance(share) { typed.add(text[span.start..span.end]) }
  }

  typed
}

// A query as above, or two joined so that there are enough letters, most often with one slip and
// no digit.
pub fn Maker.slipped_query(edit self, entries: [Entry]) -> Text {
  var meant = @query(entries)
  if fold(meant).size < 4 { meant.add(@query(entries)) }

  var keys = characters(meant).map(span => "{meant[span.start..span.end]}")
  if @rng.chance(0.8) {
    keys.retain(key => not fold(key).any(char => char.is_digit()))
  }

  keys.truncate([5, 10, 34][@rng.below(3)])
  if keys.size < 2 { return meant }

  // No name has a z, while most have any letter of the alphabet.
  wrong_key: Text = if @rng.chance(0.5) { "z" } else { @text(1) }
  at = @rng.below(keys.size - 1)
  match @rng.below(4) {
    0 => keys.swap(at, at + 1)
    1 => keys[at] = wrong_key
    2 => keys.insert(at, wrong_key)
    else => {}
  }

  keys.join("")
}

// The start of one of an entry's texts, at times with spaces that the text doesn't have.
pub fn Maker.start(edit self, entries: [Entry]) -> Text {
  entry = @rng.choice(entries) else return @text(6)
  texts = [entry.name] + entry.aliases + entry.codes + entry.flights
  (text, gaps) = (texts[@rng.below(texts.size)], [0.0, 0.3, 1.0][@rng.below(3)])
  var typed = ""
  for span in characters(text).first_items([1, 2, 3, 5, 8, 100][@rng.below(6)]) {
    typed.add(text[span.start..span.end])
    if @rng.chance(gaps) { typed.add(" ") }
  }

  typed
}

// Makers with one seed make the same things, but each writes them in a mixture of its own.
pub fn writer_of(things: [List<Text>], seed: u64, edit rng: Rng) -> Maker {
  Maker(seed, (things + things).map(thing => copy thing[rng.below(thing.size)]))
}
