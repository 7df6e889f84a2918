# typeahead
This Stet package powers the search box of an airport kiosk. You give it a directory of destinations,
airlines and shops. As a traveler types a few scattered letters, it returns a short ranked list of places,
and says which letters to highlight. For example, "sfran" finds **S**an **Fran**cisco.

A search ignores case, accents and punctuation, and a place can have aliases in any language. Many letters
can be typed in a plainer form, such as th for þ, and NOTES.md lists them. A search can also forgive one
slip of the finger, and lift featured places to the top. The package needs no permissions.

## Building a directory and searching it
In your program's folder, add the package with `stet add PATH/TO/THIS/FOLDER kiosk/typeahead`. Then build
a `Directory` once from a list of entries, and search it at each keystroke. Each entry needs an id of your
choosing, a kind and a name. It may also have aliases, codes and flight numbers.

Save this as src/main.stet, and run it with `stet run src/main.stet`.

```stet
import kiosk/typeahead { Directory, Entry }

fn main() {
  // List the most wanted places first, since that order settles ties.
  directory = Directory([
    Entry { id: "sfo", kind: :destination, name: "San Francisco", codes: ["SFO"] },
    Entry { id: "muc", kind: :destination, name: "Munich", aliases: ["München"] },
    Entry { id: "lhr", kind: :destination, name: "London", flights: ["UA 901"] },
    Entry { id: "mugs", kind: :shop, name: "Mugs & More", is_featured: true },
  ])

  for typed in ["sfran", "munch", "ua901", "mu"] {
    for hit in directory.search(typed) { Console.print("{hit.name}: {hit.marked("[", "]")}") }
  }

  slipped = "san fransisco"
  for hit in directory.search(slipped, forgive_slip: true) {
    Console.print("{hit.name}: {hit.marked("[", "]")}")
    if hit.left_out is some(span) {
      Console.print("  leaving out the {slipped[span.start..span.end]} at byte {span.start}")
    }
  }
}
```
It prints each hit's name, and then the text that matched, with its highlights in brackets.
```text
San Francisco: [S]an [Fran]cisco
Munich: [Münch]en
London: [UA] [901]
Mugs & More: [Mu]gs & More
Munich: [Mu]nich
San Francisco: [San] [Fran]c[isco]
  leaving out the s at byte 8
```

- `Directory(entries)` indexes the entries. It fails if two have the same id, or if one has no letter or
  digit to find it by. To change a directory, build a new one.
- `directory.search(typed, limit: 8)` returns the best hits. Each has the place's `id`, `kind` and `name`,
  the text that `matched`, and its `highlights` as spans of bytes.
- `directory.search(typed, forgive_slip: true)` lists near matches too. Such a hit's `left_out` is the
  span of `typed` to strike through, which is a whole character. For any other hit, it's none.
- `hit.marked(open, close)` returns the matched text with marks around its highlights. It escapes
  nothing, so build HTML from `highlights` instead.

The demo searches a small terminal's directory, and forgives slips:

    stet build demo/main.stet -o tmp/demo && tmp/demo sfran fra ua90 東京 frankfrut

## Limits, and what to do about them
- **A flight is one bare number.** "UA 901 / LH 90" and "easyJet U2 812" are misread. List each number by
  itself and with only its airline's code, as in `flights: ["UA 901", "LH 90", "U2 812"]`.
- **A train needs its space,** since G105 is read as airline G1's flight 05. List it as "G 105", which a
  traveler can still type without the space.
- **Some ways of typing a letter don't match it.** Those are ٱ typed as ا, Urdu's ہ typed as ه, Thai's แ
  typed as เ twice, қ typed as к, and ue, oe or aa typed for ü, ö or å. Give the place an alias that's
  spelled the way that it's typed, such as "Koeln" for Köln.
- **ʹ, ʺ and ʽ are letters,** though they look like apostrophes. A name that has one may need an alias
  without it, such as "Lviv" for Lʹviv. So may a name that travelers type with one.
- **Typed words must be in order and in one text.** "heathrow london" doesn't find London Heathrow, and
  "new york jfk" doesn't find New York by its name and its code together. Add "Heathrow London" or
  "New York JFK" as an alias.

## Ranking
A name, alias, code or flight number matches if it has the typed letters in order. A place is ranked
by its best match. Hits are first ordered by their `fit`, which is one of these, from best to worst:

1. All of a destination's code or of a flight number
2. A flight number with other leading zeros, such as UA0901 for UA 901
3. All of an airline's or a shop's code
4. All of a name or an alias
5. Part of any of those

Hits with the same fit are ordered by their `score`, and then as the directory lists them. The typed
letters are placed where they earn the most points:

| A typed letter that lands | Points |
|-|-|
| Just after the one before it, or at the very start | 5 |
| Otherwise, at the start of a word | 4 |
| Anywhere else | 0 |
| At the start of a word, when it was typed first or after a space or punctuation | 3 more |

If the search forgives, and 4 to 32 letters are typed with no digit, a name or an alias that has all
but one of them is a *near match*. That covers a wrong key, an extra letter or two that are swapped.
It scores what the other letters would earn, less 8, and is only listed if that's over 0. Its fit is
always partial, and it comes after ordinary matches of the same score. A code or a flight number is
never a near match.

## Featuring a place
Give an entry of any kind `is_featured: true`. A search *lifts* it to the top of the list when its name
or one of its aliases starts with the typed letters, whether or not the search forgives. One letter is
enough, and case, accents, spaces and punctuation don't matter. A later word, scattered letters, a near
match, or its own codes and flights don't lift it.

- **A typed airport code or flight number still comes first,** even with other leading zeros. "san"
  lists San Diego, whose code is SAN, and then a featured Sandwich Café. So a lifted place passes every
  hit with fit 3, 4 or 5 above, but one with fit 1 or 2 only if it has that fit too.
- Lifted places keep their usual order among themselves, and so do the rest.
- A lifted place counts toward the limit, and is lifted even if it wouldn't have made the list.
- Its hit is the one that it would have had anyway, with the same text, highlights, fit and score. So it
  may show another text than the one that lifted it, such as its code, or be a near match.

## Speed
A search goes through these stages, which are in matcher/:
1. **Common starts** (starts.stet). If eight places start with what was typed, the best of them were
   noted when the directory was built. That settles about half of all keystrokes.
2. **The sieve** (sieve.stet). Bit columns reject 512 texts at a time if they can't have the letters
   in order, and say how many points each of the rest must lose. Texts with the same rare letters are
   kept together, so most are never looked at.
3. **Masks** (screening.stet). For the survivors, likeliest first, SIMD comparisons build masks of each
   letter's positions and of word starts, and score eight texts at once. That ends when no survivor
   could make the list.
4. **Highlights** (placing.stet). These are only worked out for the hits.

A search that forgives then repeats stages 2 and 3 for each letter that it could leave out, unless the
list is already full of better matches. It needs nothing more in the directory.

Featured places' texts are also kept by their first letter (featured.stet). Before stage 4, a search
looks through those that share its own first letter, and scores the places that it lifts.

The benchmark is a busy kiosk's day. It builds a made-up directory of 10,000 places, with 20 names
each, five times, and makes 200,000 searches.

    stet build bench/main.stet -o tmp/bench && tmp/bench

On a shared Xeon with four cores, a build takes 45 to 90 ms, or 135 ms on one core. A search takes
about 13 µs on average and 2 to 4 ms at worst, and the day takes about a quarter longer without
AVX-512. The program peaks at about 60 MB, a third of which is its own list of entries.

With `tmp/bench --slips`, every traveler slips and every search forgives. A search then takes about
70 µs on average and 8 to 11 ms at worst, in a run where an ordinary one took 18 µs.

With `tmp/bench --featured`, 50 of the places are featured. That adds under 1 µs to the average search,
which is 5 to 12%, and the slowest takes about as long as it does with none.

Building uses every core that's idle, and a search uses one. A `limit` over 8 skips the first stage's
shortcut, which doubles the time. These are much slower than usual:
- **A limit in the thousands.** The time grows with the square of the list's length: 3 ms for 1,000
  hits, 0.2 s for 10,000 and over 20 s for 100,000.
- **Many names of 64 letters or more.** Each takes time and memory in proportion to its length times
  the query's. One letter repeated 16,000 times, with half of that typed, takes 2.5 s.
- **Names with combining marks,** as Hindi and Thai have, or with ß, æ, þ, և, a chillu, ℹ, ゛ or ゜.
- **Forgiving a long run of common letters that no place has.** It can cost one search more for each
  letter. With 10,000 places, "ae" 16 times over takes 90 ms, and 32 a's with spaces between take 0.2 s.
- **Featuring thousands of places.** With all 10,000 featured, "a" takes up to 1 ms. A space inside a
  word that most of them start with, as in "aero p", takes 6 to 35 ms.

## What's proved and what's tested
The compiler proves some of the package's promises for every input, and the others are only tested. The
claims are in typeahead.stet, on `Directory.new`, `Directory.search` and the three `pub proof fn`s after
them. directory/terms.stet defines their terms, matcher/model.stet says what a match scores, and
matcher/proofs/ has the lemmas.

The proofs start after a text has been read as letters. That reading is only tested, so a mistake there
could still lose a place or misplace a highlight.

These are proved for any directory, typed text and limit, whether or not the search forgives:
- **The list is the one that plainly scoring every entry gives.** A place that matches is listed under
  its best match, with the fit and score that it earns, unless the list is full of places that come
  before it. Apart from lifting, hits are in order of fit, score, ordinary before near, and then the
  directory. So no shortcut under Speed loses or moves a place.
- **A place whose airport code or flight number is typed comes first,** whatever is featured. If several
  share it, they all come before everything else, as far as the limit allows.
- **No place is listed twice,** and the list is no longer than its limit.
- **The highlights spell what was typed, in order,** apart from the one letter that a near hit leaves
  out. They cover the letters that earn the hit's score, and nothing else, except that a character of
  several letters, such as ß, is highlighted whole.
- **A shorter limit gives the first places of the longer list,** with the same fits and scores.
- **Forgiving gives the list that trying every left-out letter on every name and alias would.** Without
  it, no hit is near.
- **A hit that lacks a typed letter says so, and shows a name or an alias.** It never shows a code or a
  flight number, unless that's one of the place's names too.
- **Forgiving never moves a hit for a whole code, flight number or name,** or changes its fit or score.
- **A place is lifted if it's featured and its name or an alias starts with the typed letters,** and
  not otherwise. It goes as far up as "Featuring a place" says.
- **Featuring changes no hit's fit or score.** The places that aren't lifted keep their order, and one
  is only pushed off the list if the list is full.
- **A search never panics or hangs,** unless memory runs out. `stet add` still warns of guards, panics
  and loops, since its count includes those that this proof rules out.
- **A directory is only refused** if two entries share an id, or one has nothing to find it by.

These are only tested:
- **Reading text:** that case and accents are ignored, which characters are letters or digits, which
  have a plain form (such as よ for ょ), where words start, and which bytes each letter came from. The
  tests go through the marks, punctuation, digits and most letters up to U+1FFFF, and every emoji and
  invisible character. So it's only tested that a name's other correct spellings give the same places,
  fits and scores (tests/reading.tests and tests/rules.tests).
- **Flight numbers with other leading zeros:** that UA 901 also gets the form UA 0901, and that no such
  form is another flight's number (tests/flights.tests). Finding the forms that it gets is proved.
- **Ties within one place:** which of its equally good names is shown, which of two equally good sets
  of letters is highlighted, and which of two equally good letters is left out. So it's only tested
  that featuring and the limit never change those, and that forgiving doesn't for a whole hit.
- **That the points and the order of fits are those under Ranking.**
- **That building a directory never panics or hangs,** and that it refuses an entry with no letters.
- **That `hit.marked` puts its marks around the highlights,** and never panics on a hit from a search.

In those last two, any index or sum that isn't proved safe is checked at run time.

The main tests compare whole hits with a plain version that shares no code with the package, and reads
text by its own short list of characters (tests/plain.tests and tests/plain_reading.tests). They use
generated directories in many scripts (tests/rules.tests), and the benchmark's kind with up to 2,100
places (tests/kiosk.tests), with and without forgiving and featuring. There are examples of ranking in
typeahead.tests, and of reading text, flights, slips and featuring in tests/. test/day.sh checks the built
benchmark's answers on one core and on four, 2,000 forgiving searches of its 10,000 places, and 3,000
with 50 of them featured.
