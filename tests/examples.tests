// What the files of examples share: short ways to write an entry, and to show a search's hits.

import typeahead { Directory, Entry, Hit }

// A destination whose id is its name. Pass the lists by label.
pub fn place(
  name: Str,
  take aliases: List<Text> = [],
  take codes: List<Text> = [],
  take flights: List<Text> = [],
) -> Entry {
  Entry { id: name, kind: :destination, name, aliases, codes, flights }
}

// A destination whose id is its code.
pub fn airport(
  code: Str,
  name: Str,
  take aliases: List<Text> = [],
  take flights: List<Text> = [],
) -> Entry {
  Entry { ..place(name, aliases, [code], flights), id: code }
}

pub fn shop(name: Str, take aliases: List<Text> = [], take codes: List<Text> = []) -> Entry {
  Entry { ..place(name, aliases, codes), kind: :shop }
}

pub fn featured(take entry: Entry) -> Entry { Entry { ..entry, is_featured: true } }

pub fn places(names: [Text]) -> List<Entry> { names.map(name => place(name)) }

pub fn shops(names: [Text]) -> List<Entry> { names.map(name => shop(name)) }

// Shows each hit's highlights and score, and any fit but partial. A near hit ends with what was
// typed, with the left-out character in parentheses.
pub fn found(
  entries: [Entry],
  typed: Str,
  limit: Size = 8,
  forgive_slip: Bool = false,
) -> List<Text> {
  Directory(entries).search(typed, limit, forgive_slip).map(hit => described(hit, typed))
}

pub fn forgiving(entries: [Entry], typed: Str, limit: Size = 8) -> List<Text> {
  found(entries, typed, limit, forgive_slip: true)
}

// Shows just each hit's highlights.
pub fn highlighted(entries: [Entry], typed: Str, limit: Size = 8) -> List<Text> {
  Directory(entries).search(typed, limit).map(hit => hit.marked("[", "]"))
}

pub fn names_found(entries: [Entry], typed: Str, limit: Size = 8) -> List<Text> {
  Directory(entries).search(typed, limit).map(hit => hit.name)
}

fn described(hit: Hit, typed: Str) -> Text {
  var text = "{hit.marked("[", "]")} {hit.score}"
  if hit.fit is not :partial { text.add(" {hit.fit.name}") }
  if hit.left_out is some(span) {
    text.add(" {typed[..span.start]}({typed[span.start..span.end]}){typed[span.end..]}")
  }

  text
}
