// Makes up what travelers type.

import random { Rng }
import typeahead { Entry }
import ./world { any_of, pick }

pub type Habit = name_start | scattered | code | misspelling

pub data Traveler { habit: Habit, typed: List<Char> }

const fewest_characters = 2
const most_characters = 15

pub fn next_traveler(edit rng: Rng, entries: [Entry]) -> Traveler {
  habit: Habit = match rng.below(10) {
    0..=4 => :name_start
    5 | 6 => :scattered
    7 | 8 => :code
    else => :misspelling
  }

  size = fewest_characters + rng.below(most_characters - fewest_characters + 1)
  loop {
    entry = entries[rng.below(entries.size)]
    name = if rng.chance(0.05) { entry.name } else { pick(edit rng, entry.aliases) }
    var typed = match habit {
      :name_start => name.char_list()
      :scattered => scattered(edit rng, name)
      :code => code(edit rng, entry).char_list()
      :misspelling => misspelled(edit rng, name.char_list().first_items(size))
    }

    typed.truncate(size)
    if typed.size >= fewest_characters { return Traveler { habit, typed } }
  }
}

// Hits a wrong key, adds a letter or swaps two. One who misspells has already slipped twice.
pub fn next_slipping_traveler(edit rng: Rng, entries: [Entry]) -> Traveler {
  var traveler = next_traveler(edit rng, entries)
  if traveler.habit is :misspelling { return traveler }

  at = rng.below(traveler.typed.size - 1)
  match rng.below(3) {
    0 => traveler.typed[at] = wrong_key(edit rng)
    1 => traveler.typed.insert(at, wrong_key(edit rng))
    else => traveler.typed.swap(at, at + 1)
  }

  traveler
}

fn wrong_key(edit rng: Rng) -> Char { any_of(edit rng, 1, 'a', 26).char_list()[0] }

// Keeps the first letter of each word, and some of the others.
fn scattered(edit rng: Rng, name: Str) -> List<Char> {
  var typed = List<Char>()
  for word in name.words() {
    for at, char in word.char_list() {
      if at == 0 or rng.chance(if at < 4 { 0.6 } else { 0.2 }) { typed.push(char.lower_ascii()) }
    }
  }

  typed
}

fn code(edit rng: Rng, entry: Entry) -> Text {
  codes = if rng.chance(0.5) { entry.codes } else { entry.flights }
  if codes.is_empty() { return "" }
  listed = pick(edit rng, codes)
  if rng.chance(0.5) { listed } else { listed.replace(" ", "").lower_ascii() }
}

// Swaps two neighbors, and strikes one wrong key.
fn misspelled(edit rng: Rng, meant: [Char]) -> List<Char> {
  var typed = copy meant
  at = rng.below(typed.size - 1)
  typed.swap(at, at + 1)
  struck = wrong_key(edit rng)
  typed[rng.below(typed.size)] = struck
  typed
}
