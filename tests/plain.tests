// The plain version: it scores every text of every entry, and sorts. It calls none of the package's
// code, so it has its own folding, which knows only the characters that the tests use.

import typeahead { Entry, Fit }

pub data Row { id: Text, matched: Text, fit: Fit, score: Int }

pub fn search(entries: [Entry], typed: Str) -> List<Row> {
  if fold(typed).is_empty() { return [] }

  best_rows =
    entries.filter_map(entry => rows_of(entry, typed).min_by(sort_key).map(row => copy row))
  best_rows.sorted_by(sort_key)
}

fn sort_key(row: Row) -> (Int, Int) {
  best_first = [Fit.airport_or_flight, :repadded_flight, :other_code, :whole_name, :partial]
  (best_first.find(row.fit) else panic("every fit is listed"), -row.score)
}

fn rows_of(entry: Entry, typed: Str) -> List<Row> {
  code_fit: Fit = if entry.kind is :destination { :airport_or_flight } else { :other_code }
  rows_for(entry.id, [entry.name] + entry.aliases, :whole_name, typed)
    + rows_for(entry.id, entry.codes, code_fit, typed)
    + entry.flights.flat_map(flight => flight_rows(entry.id, flight, typed))
}

fn flight_rows(id: Str, flight: Text, typed: Str) -> List<Row> {
  rows_for(id, [flight], :airport_or_flight, typed)
    + rows_for(id, paddings(flight), :repadded_flight, typed)
}

// The tests write each flight as an airline, a space and a number.
fn paddings(flight: Text) -> List<Text> {
  [airline, digits] = flight.words().list() else panic("a flight has two words")
  number = digits.to_int() else panic("a flight ends with a number")
  [1, 2, 3, 4].map(width => "{airline} {number.zero_pad(width)}")
}

fn rows_for(id: Str, texts: [Text], exact_fit: Fit, typed: Str) -> List<Row> {
  texts.filter_map(text => {
    fit: Fit = if fold(text) == fold(typed) { exact_fit } else { :partial }
    Row { id, matched: text, fit, score: try score(typed, text, _ => true) }
  })
}

// Returns the best score that uses only the characters at the allowed byte offsets.
pub fn score(typed: Str, text: Str, is_allowed: fn(Int) -> Bool) -> Int? {
  name = letters(text)

  // Each way so far is its next free position and its score.
  var ways: List<(Int, Int)> = [(0, 0)]
  for wanted in letters(typed) {
    var longer = List<(Int, Int)>()
    for at, letter in name {
      if letter.char != wanted.char or not is_allowed(letter.offset) { continue }
      apart = if letter.starts_word { 4 } else { 0 }
      bonus = if letter.starts_word and wanted.follows_gap { 3 } else { 0 }
      totals = ways
        .filter(((next, _)) => next <= at)
        .map(((next, total)) => total + bonus + if next == at { 5 } else { apart })
      if totals.max() is some(best) { longer.push((at + 1, best)) }
    }

    ways = longer
  }

  ways.map(((_, total)) => total).max()
}

pub fn fold(text: Str) -> List<Char> { letters(text).map(letter => letter.char) }

data Letter { char: Char, offset: Int, starts_word: Bool, follows_gap: Bool }
type Sort = gap | upper | lower | digit | han

fn letters(text: Str) -> List<Letter> {
  var found = List<Letter>(), before = Sort.gap, offset = 0
  for written in text.chars {
    (folded, sort) = describe(written)
    if sort is :gap { before = :gap }
    for char in folded.chars {
      starts_word = sort != before and not (before is :upper and sort is :lower)
      found.push(Letter { char, offset, starts_word, follows_gap: before is :gap })
      before = sort
    }

    offset += written.utf8_size()
  }

  found
}

fn describe(written: Char) -> (Text, Sort) {
  match written {
    'a'..='z' | 'я' => ("{written}", :lower)
    'A'..='Z' => ("{written.lower_ascii()}", :upper)
    '0'..='9' => ("{written}", :digit)
    'á' => ("a", :lower)
    'Á' => ("a", :upper)
    '\u{301}' => ("", :lower)
    'ß' => ("ss", :lower)
    'Я' => ("я", :upper)
    '東' => ("東", :han)
    ' ' | '-' => ("", :gap)
    else => panic("the plain version doesn't know this character")
  }
}
