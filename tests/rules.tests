// Tries the rules in NOTES.md on generated directories. Each has few letters, so that matches, ties
// and shared codes are common.

import random { Rng }
import typeahead { Directory, Entry, Fit, Hit, Kind }
import ./plain_reading { characters, fold, letters }
import ./plain

fn pieces(list: Str) -> List<Text> { list.split('|').map(piece => "{piece}") }

const usual = pieces("a|a|A|b|b|B|s|n|á|Á|a\u{301}|ß|я|Я|東|0|1| | |-")

// я, 丏 and 𠀏 share a tag, as и and 丸 do. б shares a column of the sieve with q and 1.
const lookalikes = pieces("a|я|я|丏|丏|𠀏|и|й|丸|б|q|1| ")

const unusual = pieces(
  "a|Ａ|e|æ|Æ|f|i|ﬁ|İ|ı|o|Ø|Σ|ς|и|Й|и\u{306}|Ё|ب|ب\u{64e}|1|١|ト|ど|ﾄ|ト\u{3099}|ー|가|각|괅|ㄱ|ㅏ|ग|गो|वा"
    + "|東|'|’|\u{ad}| |–|™|✈|\t"
)

// Some of these are read alike, and some only look alike.
const variants = pieces(
  "t|T|h|þ|Þ|ة|ه| |'|‘|ʻ|ʼ|ʾ|ʿ|\u{200b}|\u{200f}|\u{feff}|к|қ|ग|गं|ม|ม่|ม้|ょ|よ|ｮ|ヨ|ㇰ|ク|ग\u{93c}|\u{95a}"
    + "|'\u{301}|'\u{200c}|ه\u{200c}"
)

// In each alphabet, = joins the correct ways to write one thing.
const alike = [
  ways("\u{d7b}=ന്\u{200d}=ന്|\u{d7c}=ര്\u{200d}=ര്|\u{d54}=മ്\u{200d}=മ്|ന|മ|നി| "),
  ways("և=եւ=եվ=ե\u{ad}ւ|Եւ=Եվ|ԵՒ=ԵՎ|ե|Ե|ւ|Ւ|վ|ո|'| "),
  ways("\u{6c0}=\u{647}\u{654}=\u{6d5}\u{654}=\u{647}=\u{6d5}|ب|د| "),
  ways("\u{2139}\u{fe0f}=\u{2139}=✈= |i|I|n"),
  ways("グ=ク\u{3099}=ク\u{309b}|パ=ハ\u{309c}|=\u{309b}=\u{309c}|ア|東| "),
]

fn ways(list: Str) -> List<List<Text>> {
  list.split('|').map(thing => thing.split('=').map(way => "{way}"))
}

const every_way = alike.flat_map(things => things.flat_map(thing => copy thing))

const every_alphabet = [usual, lookalikes, unusual, variants, every_way]

type Maker { rng: Rng, alphabet: List<Text> }

fn Maker.new(seed: u64, alphabet: [Text]) -> Maker { Maker { rng: random.new(seed), alphabet } }

fn Maker.text(edit self, most: Size) -> Text {
  List.filled_by(@rng.below(most + 1), _ => @alphabet[@rng.below(@alphabet.size)]).join("")
}

const airlines = pieces("BA |BA |BA|ba-|B1|B1 |1A|BAN| B A |ЯБ |1Я|ÁＡ|B |")
const flight_endings = pieces("|||A| 1")

fn Maker.flight(edit self) -> Text {
  number = if @rng.chance(0.8) { @rng.below(12) } else { [100, 1000, 10_001][@rng.below(3)] }
  digits = number.zero_pad(@rng.below(6))
  airlines[@rng.below(airlines.size)]
    + (if @rng.chance(0.8) { digits } else { digits.replace("0", "٠").replace("1", "١") })
    + flight_endings[@rng.below(flight_endings.size)]
}

fn Maker.entries(edit self, count: Size, name_size: Size) -> List<Entry> {
  List.filled_by(count, number => Entry {
    id: "{number}",
    kind: Kind.all[@rng.below(Kind.all.size)],
    name: "{@text(name_size)}a",
    aliases: List.filled_by(@rng.below(4), _ => @text(name_size)),
    codes: List.filled_by(@rng.below(3), _ => @text(3)),
    flights: List.filled_by(@rng.below(2), _ => @flight()),
  })
}

// Any few characters, any flight, or one of an entry's texts with some characters left out.
fn Maker.query(edit self, entries: [Entry]) -> Text {
  entry = @rng.choice(entries) else return @text(6)
  if @rng.chance(0.45) { return @text(6) }
  if @rng.chance(0.15) { return @flight() }

  texts = [entry.name] + entry.aliases + entry.codes + entry.flights
  (text, share) = (texts[@rng.below(texts.size)], [0.3, 0.8, 1.0][@rng.below(3)])
  var typed = ""
  for span in characters(text) {
    if @rng.chance(share) { typed.add(text[span.start..span.end]) }
  }

  typed
}

fn Maker.expect_rules(edit self, entries: [Entry], searches: Size) {
  (directory, plain_directory) = (Directory(entries), plain.Directory(entries))
  for _ in 0..searches {
    typed = @query(entries)
    expected = plain_directory.search(typed)
    for limit in [1, 3, 8, 50] {
      hits = directory.search(typed, limit)
      expect (typed, hits) == (typed, copy expected.first_items(limit))
      expect Set.of(hits.map(hit => hit.id)).size == hits.size
    }

    for hit in directory.search(typed) { expect_highlights(hit, typed) }
  }
}

// A query as above, or two joined so that there are enough letters, most often with one slip and
// no digit.
fn Maker.slipped_query(edit self, entries: [Entry]) -> Text {
  var meant = @query(entries)
  if fold(meant).size < 4 { meant.add(@query(entries)) }

  var keys = characters(meant).map(span => "{meant[span.start..span.end]}")
  if @rng.chance(0.8) {
    keys.retain(key => not fold(key).any(char => char.is_digit()))
  }

  keys.truncate([5, 10, 34][@rng.below(3)])
  if keys.size < 2 { return meant }

  // No name has a z, while most have any letter of the alphabet.
  wrong_key: Text = if @rng.chance(0.5) { "z" } else { @text(1) }
  at = @rng.below(keys.size - 1)
  match @rng.below(4) {
    0 => keys.swap(at, at + 1)
    1 => keys[at] = wrong_key
    2 => keys.insert(at, wrong_key)
    else => {}
  }

  keys.join("")
}

// Returns how many near hits it saw.
fn Maker.expect_forgiving_rules(edit self, entries: [Entry], searches: Size) -> Int {
  (directory, plain_directory) = (Directory(entries), plain.Directory(entries))
  var near_hits = 0
  for _ in 0..searches {
    typed = @slipped_query(entries)
    expected = plain_directory.search(typed, forgive_slip: true)
    for limit in [1, 3, 8, 50] {
      hits = directory.search(typed, limit, forgive_slip: true)
      expect (typed, hits) == (typed, copy expected.first_items(limit))
      expect Set.of(hits.map(hit => hit.id)).size == hits.size

      whole = directory.search(typed, limit).filter(hit => hit.fit is not :partial)
      expect hits.first_items(whole.size) == whole[..]
    }

    for hit in directory.search(typed, forgive_slip: true) {
      expect_highlights(hit, typed)
      if hit.left_out is none { continue }

      near_hits += 1
      entry = entries.first_where(one => one.id == hit.id) else panic("a hit is an entry")
      expect hit.matched == entry.name or entry.aliases.has(hit.matched)
    }
  }

  near_hits
}

// The start of one of an entry's texts, at times with spaces that the text doesn't have.
fn Maker.start(edit self, entries: [Entry]) -> Text {
  entry = @rng.choice(entries) else return @text(6)
  texts = [entry.name] + entry.aliases + entry.codes + entry.flights
  (text, gaps) = (texts[@rng.below(texts.size)], [0.0, 0.3, 1.0][@rng.below(3)])
  var typed = ""
  for span in characters(text).first_items([1, 2, 3, 5, 8, 100][@rng.below(6)]) {
    typed.add(text[span.start..span.end])
    if @rng.chance(gaps) { typed.add(" ") }
  }

  typed
}

// Features some of the entries, and returns how many lists that changed.
fn Maker.expect_featuring_rules(edit self, unfeatured: [Entry], searches: Size) -> Int {
  share = [0.1, 0.5, 1.0][@rng.below(3)]
  entries = unfeatured.map(entry => Entry { ..entry, is_featured: @rng.chance(share) })
  (directory, plain_directory) = (Directory(entries), plain.Directory(entries))
  usual_directory = Directory(unfeatured)
  var changed = 0
  for _ in 0..searches {
    typed = if @rng.chance(0.8) { @start(entries) } else { @slipped_query(entries) }
    forgive_slip = @rng.chance(0.5)
    expected = plain_directory.search(typed, forgive_slip)
    for limit in [0, 1, 3, 8, 50] {
      hits = directory.search(typed, limit, forgive_slip)
      expect (typed, hits) == (typed, copy expected.first_items(limit))
    }

    all = directory.search(typed, entries.size, forgive_slip)
    usual_hits = usual_directory.search(typed, entries.size, forgive_slip)
    expect_only_moved(all, usual_hits, lifted_ids(entries, typed))
    if all != usual_hits { changed += 1 }
  }

  changed
}

fn lifted_ids(entries: [Entry], typed: Str) -> Set<Text> {
  wanted = fold(typed)
  lifted = entries.filter(entry => {
    entry.is_featured
      and ([entry.name] + entry.aliases).any(
        name => fold(name).first_items(wanted.size) == wanted[..]
      )
  })

  Set.of(lifted.map(entry => entry.id))
}

// This doesn't rely on how the plain version sorts.
fn expect_only_moved(hits: [Hit], usual_hits: [Hit], lifted: Set<Text>) {
  for is_lifted in [true, false] {
    expect hits.filter(hit => lifted.has(hit.id) == is_lifted)
      == usual_hits.filter(hit => lifted.has(hit.id) == is_lifted)
  }

  for rank, hit in usual_hits {
    if hit.fit is :airport_or_flight | :repadded_flight { expect hits[rank].fit == hit.fit }
  }
}

// This doesn't rely on how the plain version places the letters.
fn expect_highlights(hit: Hit, typed: Str) {
  spans = hit.highlights
  for i in 1..spans.size { expect spans[i - 1].end < spans[i].start }

  name = letters(hit.matched)
  lit = spans.flat_map(span => {
    whole = characters(hit.matched).filter(one => span.start <= one.start and one.end <= span.end)
    expect whole.first()?.start == span.start and whole.last()?.end == span.end
    whole.map(one => name.filter(letter => letter.span == one).map(letter => letter.char))
  })

  query = letters(typed)
  chars = query.map(letter => letter.char)
  if hit.left_out is none {
    expect spells(lit, chars)
  } else {
    expect List.filled_by(query.size, at => at).any(at => {
      hit.left_out == query[at].span and spells(lit, chars[..at] + chars[at + 1..])
    })
  }
}

// True if each character gives at least one of the typed letters, and together they give them all.
fn spells(lit: [List<Char>], typed: [Char]) -> Bool {
  var counts: List<Size> = [0]
  for character in lit {
    counts = counts.flat_map(done => {
      var more = List<Size>(), next = done
      for letter in character {
        if typed.get(next) == letter {
          next += 1
          more.push(next)
        }
      }

      more
    })

    counts = Set.of(counts).keys()
  }

  counts.has(typed.size)
}

test "small directories match the plain version" (seed: u64) {
  for alphabet in every_alphabet {
    var maker = Maker(seed, alphabet)
    entries = maker.entries(maker.rng.below(20), 8)
    maker.expect_rules(entries, 10)
  }
}

test "names of several blocks match the plain version" (seed: u64) {
  set_time_limit(120s)
  for alphabet in every_alphabet {
    var maker = Maker(seed, alphabet)
    entries = maker.entries(5, 170)
    maker.expect_rules(entries, 4)
  }
}

test "a directory of thousands of names matches the plain version" {
  set_time_limit(120s)
  var maker = Maker(u64(each(0..4)), every_alphabet[each(0..every_alphabet.size)])

  // The places of a second wave come after the first 1,024.
  entries = maker.entries(1100, 12)
  maker.expect_rules(entries, 25)
}

test "forgiving matches the plain version in small directories" (seed: u64) {
  set_time_limit(120s)
  for alphabet in every_alphabet {
    var maker = Maker(seed, alphabet)
    entries = maker.entries(maker.rng.below(20), 8)
    _ = maker.expect_forgiving_rules(entries, 5)
  }
}

test "forgiving matches the plain version for names of several blocks" {
  set_time_limit(120s)
  var maker = Maker(u64(each(0..4)), every_alphabet[each(0..every_alphabet.size)])
  entries = maker.entries(5, 120)
  expect maker.expect_forgiving_rules(entries, 25) > 0
}

test "forgiving matches the plain version among thousands of names" {
  set_time_limit(120s)
  var maker = Maker(u64(each(0..2)), every_alphabet[each(0..every_alphabet.size)])
  entries = maker.entries(1100, 12)
  expect maker.expect_forgiving_rules(entries, 20) > 0
}

test "featuring matches the plain version in small directories" (seed: u64) {
  set_time_limit(120s)
  for alphabet in every_alphabet {
    var maker = Maker(seed, alphabet)
    entries = maker.entries(maker.rng.below(20), 8)
    _ = maker.expect_featuring_rules(entries, 6)
  }
}

test "featuring matches the plain version for long names, and among thousands of names" {
  set_time_limit(120s)
  var maker = Maker(u64(each(0..2)), every_alphabet[each(0..every_alphabet.size)])
  (count, name_size) = each((25, 90), (1100, 12))
  entries = maker.entries(count, name_size)
  expect maker.expect_featuring_rules(entries, 20) > 0
}

test "every airport code and flight number puts its places first" (seed: u64) {
  for alphabet in every_alphabet {
    var maker = Maker(seed, alphabet)
    entries = maker.entries(25, 3)
    directory = Directory(entries)
    listed = entries.map(entry => (copy entry.id, top_codes(entry).map(code => fold(code))))
    for code in entries.flat_map(top_codes) {
      wanted = fold(code)
      owners = listed.filter(((_, codes)) => codes.has(wanted)).map(((id, _)) => copy id)
      first_ids = directory.search(code, owners.size).map(hit => hit.id)
      expect first_ids.sorted() == owners.sorted()
    }
  }
}

test "no featured shop can take a flight's place, even by having its name" (seed: u64) {
  var maker = Maker(seed, usual)
  entries = maker.entries(25, 3)
  typed = List.filled_by(10, _ => maker.flight()) + entries.flat_map(top_codes)
  shop = Entry { id: "shop", kind: :shop, name: "Shop", aliases: typed, is_featured: true }
  (usual_directory, directory) = (Directory(entries), Directory([shop] + entries))
  for code in typed {
    wanted =
      usual_directory.search(code).filter(hit => hit.fit is :airport_or_flight | :repadded_flight)
    expect directory.search(code).first_items(wanted.size) == wanted[..]
  }
}

fn top_codes(entry: Entry) -> List<Text> {
  codes = if entry.kind is :destination { entry.codes + entry.flights } else { entry.flights }
  codes.filter(code => not fold(code).is_empty())
}

const kana = pieces("き|ト|ー|東|a| |ょ|よ|ョ|ｮ|っ|ッ|ツ|ㇰ|ク")

test "a place that's listed for a small kana is listed while that kana is still large" (seed: u64) {
  var maker = Maker(seed, kana)
  directory = Directory(maker.entries(30, 6))
  for (small, large) in [("ょ", "よ"), ("ッ", "ツ"), ("ｮ", "ﾖ"), ("ㇰ", "ク")] {
    so_far = maker.text(2)
    expect directory.search("{so_far}{large}") == directory.search("{so_far}{small}")

    // The two kana are as long, so even the bytes that are left out are the same.
    longer = maker.text(6)
    expect directory.search("{longer}{large}", forgive_slip: true)
      == directory.search("{longer}{small}", forgive_slip: true)
  }
}

// Makers with one seed make the same things, but each writes them in a mixture of its own.
fn writer_of(things: [List<Text>], seed: u64, edit rng: Rng) -> Maker {
  Maker(seed, (things + things).map(thing => copy thing[rng.below(thing.size)]))
}

fn Maker.partly_featured(edit self) -> Directory {
  Directory(@entries(12, 6).map(entry => Entry { ..entry, is_featured: @rng.chance(0.3) }))
}

fn standings(hits: [Hit]) -> List<(Text, Fit, Int, Bool)> {
  hits.map(hit => (copy hit.id, hit.fit, hit.score, hit.left_out is none))
}

// This doesn't rely on how the plain version reads.
test "no correct way to write or type a name changes the places, fits or scores" (seed: u64) {
  set_time_limit(120s)
  var rng = random.new(seed)
  for things in alike {
    var one = writer_of(things, seed, edit rng), other = writer_of(things, seed, edit rng)
    (directory, rewritten) = (one.partly_featured(), other.partly_featured())
    for forgive_slip in [false, false, true, true] {
      (typed, retyped) = (one.text(5), other.text(5))
      expected = (typed, standings(directory.search(typed, 8, forgive_slip)))
      expect (typed, standings(directory.search(retyped, 8, forgive_slip))) == expected
      expect (typed, standings(rewritten.search(typed, 8, forgive_slip))) == expected
    }
  }
}

test "any text at all can be a name or a query" (name: Text, typed: Text) {
  directory = Directory([Entry { id: "only", kind: :shop, name: "a {name}" }])
  expect directory.search("a {name}").map(hit => hit.fit) == [:whole_name]
  for hit in directory.search(typed) + directory.search(name) {
    expect hit.marked("", "") == "a {name}"
  }

  for slipped in [typed, "{typed}a{name}", "{name.first_bytes(8)}x"] {
    for hit in directory.search(slipped, forgive_slip: true) {
      expect hit.marked("", "") == "a {name}"
      if hit.left_out is some(span) { expect not slipped[span.start..span.end].is_empty() }
    }
  }
}
