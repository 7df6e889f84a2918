// Makes up a directory with the shape of a real one. A place's names resemble each other, a third
// are in other scripts, and most share a few words, so that common letters reject little.

import random { Rng }
import typeahead { Entry, Kind }
import unicode

const most_characters = 50
const most_flights = 10

fn choices(text: Str) -> List<Text> { text.split('|').map(piece => "{piece}") }

// In each form, * stands for the place's own words.
const airport_forms = choices(
  "*|*|*|* Airport|* Airport|* International Airport|* International Airport|* Regional Airport"
    + "|Aeropuerto Internacional de *|Aéroport de *|Flughafen *|Aeroporto di *|* Havalimanı"
    + "|* lentoasema|Port lotniczy *|Sân bay quốc tế *"
)

const airline_forms = choices("*|* Airlines|* Airways|Air *|* Express|Líneas Aéreas *|* Cargo")
const shop_forms = choices("*|* Café|* Duty Free|* Books & News|Boutique *|* Bar|* Market")

// A script's words have `shortest` to `longest` of the `count` letters that begin at `first`.
data Script { forms: List<Text>, first: Char, count: Size, shortest: Size, longest: Size }

fn script(forms: Str, first: Char, count: Size, shortest: Size, longest: Size) -> Script {
  Script { forms: choices(forms), first, count, shortest, longest }
}

const scripts: List<Script> = [
  script("*|Аэропорт *|Международный аэропорт *", 'а', 32, 4, 10),
  script("*|مطار *|مطار * الدولي", 'ا', 20, 3, 8),
  script("*|*机场|*国际机场", '一', 3000, 3, 4),
  script("*|*空港|*国際空港", 'ア', 80, 3, 7),
  script("*|* 공항|* 국제공항", '가', 11_172, 3, 4),
]

const onsets = choices("b|b|c|ch|d|d|f|g|h|j|k|k|l|l|m|m|n|n|p|r|r|s|s|s|t|t|v|w|y|z|br|st|sh|fr|")
const vowels = choices("a|a|a|a|a|e|e|e|i|i|i|o|o|o|u|u|ia|ou")
const codas = choices("|||||||||n|n|r|l|s|m|ng|t")
const first_words = choices("San|Santa|Port|New|Saint|Fort|El|La|North|Lake")
const accents = [("a", "á"), ("a", "ã"), ("e", "é"), ("i", "í"), ("o", "ö"), ("u", "ü")]

// Of every 20 places, one is an airline and one is a shop.
pub fn made_up_entries(count: Size) -> List<Entry> {
  var rng = random.new(1)
  var entries = List.filled_by(count, number => {
    kind: Kind = match number % 20 {
      7 => :airline
      13 => :shop
      else => :destination
    }

    made_up_entry(edit rng, "{number}", kind)
  })

  change_flights(edit rng, edit entries)
  entries
}

pub fn feature(edit entries: [Entry], one_in: Size) {
  for number, edit entry in entries { entry.is_featured = (number + 1) % one_in == 0 }
}

pub fn change_flights(edit rng: Rng, edit entries: [Entry]) {
  airlines =
    entries.filter_map(entry => if entry.kind is :airline { copy entry.codes[0] } else { none })
  if airlines.is_empty() { return }

  for edit entry in entries {
    if entry.kind is not :destination { continue }
    entry.flights = List.filled_by(rng.below(most_flights + 1), _ => {
      "{pick(edit rng, airlines)} {1 + rng.below(if rng.chance(0.5) { 999 } else { 9999 })}"
    })
  }
}

fn made_up_entry(edit rng: Rng, id: Str, kind: Kind) -> Entry {
  var name = latin_word(edit rng)
  if rng.chance(0.1) { name = "{pick(edit rng, first_words)} {name}" }
  if rng.chance(0.2) { name.add(" {latin_word(edit rng)}") }

  forms = match kind {
    :destination => airport_forms
    :airline => airline_forms
    :shop => shop_forms
  }

  var aliases = List.filled_by(10 + rng.below(5), _ => {
    own_words = respelled(edit rng, name)
    in_form(edit rng, forms, own_words)
  })

  for _ in 0..5 + rng.below(5) { aliases.push(foreign_name(edit rng)) }

  codes: List<Text> = match kind {
    :destination => [any_of(edit rng, 3, 'A', 26), any_of(edit rng, 4, 'A', 26)]
    :airline => [any_of(edit rng, 2, 'A', 26)]
    :shop => []
  }

  Entry { id, kind, name, aliases, codes }
}

// Another language may add an accent or an ending, name a person too, or use a word of its own.
fn respelled(edit rng: Rng, name: Str) -> Text {
  match rng.below(10) {
    0 | 1 => {
      (plain, accented) = accents[rng.below(accents.size)]
      name.replace(plain, accented)
    }
    2 => "{name}{pick(edit rng, vowels)}{pick(edit rng, codas)}"
    3 | 4 => "{name} {latin_word(edit rng)}"
    5 => latin_word(edit rng)
    else => "{name}"
  }
}

fn foreign_name(edit rng: Rng) -> Text {
  chosen = scripts[rng.below(scripts.size)]
  size = chosen.shortest + rng.below(chosen.longest - chosen.shortest + 1)
  word = any_of(edit rng, size, chosen.first, chosen.count)
  in_form(edit rng, chosen.forms, word)
}

fn in_form(edit rng: Rng, forms: [Text], own_words: Str) -> Text {
  "{unicode.first_graphemes(pick(edit rng, forms).replace("*", own_words), most_characters)}"
}

fn latin_word(edit rng: Rng) -> Text {
  var word = ""
  syllables = 2 + rng.below(2)
  for _ in 0..syllables {
    word.add("{pick(edit rng, onsets)}{pick(edit rng, vowels)}{pick(edit rng, codas)}")
  }

  if word.size < 3 { word.push('n') }
  word[..1].upper_ascii() + word[1..]
}

pub fn pick(edit rng: Rng, texts: [Text]) -> Text { texts[rng.below(texts.size)] }

// Returns `count` characters from the `among` that begin at `first`.
pub fn any_of(edit rng: Rng, count: Size, first: Char, among: Size) -> Text {
  var text = ""
  for _ in 0..count {
    text.push_char(Char.of(u32(Int(first) + rng.below(among))) else panic("the range is valid"))
  }

  text
}
