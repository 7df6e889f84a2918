// Makes up a directory with the shape of a real one. A place's aliases resemble each other, a third
// are in other scripts, and most end with the same few words, so that common letters reject little.

import random { Rng }
import typeahead { Entry }

const aliases_per_place = 19

const latin_endings = [
  "",
  "",
  " Airport",
  " International Airport",
  " Regional Airport",
  " Aeropuerto Internacional",
  " Aéroport",
  " Flughafen",
  " lentoasema",
]

pub fn made_up_entries(count: Size) -> List<Entry> {
  var rng = random.new(1)
  List.filled_by(count, number => made_up_entry(edit rng, "{number}"))
}

fn made_up_entry(edit rng: Rng, id: Str) -> Entry {
  name = List.filled_by(1 + rng.below(2), _ => latin_word(edit rng)).join(" ")
  Entry {
    id,
    kind: :destination,
    name,
    aliases: List.filled_by(aliases_per_place, _ => alias(edit rng, name)),
    codes: [any_of(edit rng, 3, 'A', 26), any_of(edit rng, 4, 'A', 26)],
    flights: ["{any_of(edit rng, 2, 'A', 26)} {1 + rng.below(3000)}"],
  }
}

fn alias(edit rng: Rng, name: Str) -> Text {
  ending = latin_endings[rng.below(latin_endings.size)]
  match rng.below(12) {
    0 | 1 => "Аэропорт {any_of(edit rng, 8, 'а', 32)}"
    2 => "مطار {any_of(edit rng, 6, 'ا', 20)}"
    3 => "{any_of(edit rng, 3, '一', 2000)}国际机场"
    4..=6 => "{name} {latin_word(edit rng)}{ending}"
    else => "{name}{ending}"
  }
}

fn latin_word(edit rng: Rng) -> Text {
  var word = ""
  word.push_char(pick(edit rng, "BBCCDFGHJKKLLMMNPPRSSSTTVWYZ"))
  for _ in 0..2 + rng.below(3) {
    word.push_char(pick(edit rng, "aaaaaeeeeiiiooouuéü"))
    for _ in 0..rng.below(3) {
      word.push_char(pick(edit rng, "bccddfgghklllmmnnnnprrrrssstttvwyz"))
    }
  }

  word
}

fn pick(edit rng: Rng, letters: Str) -> Char {
  rng.choice(letters.char_list()) else panic("there are letters to pick from")
}

// Returns `count` characters from the `choices` that begin at `first`.
fn any_of(edit rng: Rng, count: Size, first: Char, choices: Size) -> Text {
  var text = ""
  for _ in 0..count {
    text.push_char(Char.of(u32(Int(first) + rng.below(choices))) else panic("the range is valid"))
  }

  text
}
