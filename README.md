# typeahead
Finds destinations, airlines and shops from a few scattered letters, and says which letters matched.
"sfran" finds **S**an **Fran**cisco. Case, accents and punctuation are ignored, and a place can have
aliases in any language. It needs no permissions.

## Using it
Add it to your program with `stet add PATH/TO/THIS/FOLDER kiosk/typeahead`. Build a `Directory` once,
and search it at each keystroke.

```stet
import kiosk/typeahead { Directory, Entry }

fn main() {
  // List the most wanted places first, since that order settles ties.
  directory = Directory([
    Entry { id: "sfo", kind: :destination, name: "San Francisco", codes: ["SFO"] },
    Entry { id: "muc", kind: :destination, name: "Munich", aliases: ["München"] },
    Entry { id: "lhr", kind: :destination, name: "London", flights: ["UA 901"] },
  ])

  for typed in ["sfran", "munch", "ua901"] {
    for hit in directory.search(typed) { Console.print("{hit.name}: {hit.marked("[", "]")}") }
  }
}
```
```text
San Francisco: [S]an [Fran]cisco
Munich: [Münch]en
London: [UA] [901]
```

| Call | What it does |
|-|-|
| `Directory(entries)` | Indexes the entries. It fails if two have the same id, or one has no letter or digit to find it by. To change a directory, build a new one. |
| `directory.search(typed, limit: 8)` | Returns the best hits. Each has the place's `id`, `kind` and `name`, the text that `matched`, and its `highlights` as spans of bytes. |
| `hit.marked(open, close)` | Returns the matched text with marks around its highlights. It escapes nothing. |

The demo searches a small terminal's directory:

    stet build demo/main.stet -o tmp/demo && tmp/demo sfran fra ua90 東京

## Ranking
A name, alias, code or flight number matches if it has the typed letters in order. A place is ranked
by its best match. First comes the hit's `fit`, from best to worst:

1. All of a destination's code or of a flight number
2. A flight number with other leading zeros, such as UA0901 for UA 901
3. All of an airline's or a shop's code
4. All of a name or an alias
5. Part of any of those

Next comes its `score`, and then the directory's order. The letters are placed to score most:

| A typed letter that lands | Points |
|-|-|
| Just after the one before it, or at the very start | 5 |
| Otherwise, at the start of a word | 4 |
| Anywhere else | 0 |
| At the start of a word, when it was typed first or after a space or punctuation | 3 more |

## Speed
A search goes through these stages, which are in matcher/:
1. **Common starts** (starts.stet). If eight places start with what was typed, the best of them were
   noted when the directory was built. That settles about half of all keystrokes.
2. **The sieve** (sieve.stet). Bit columns reject 512 texts at a time if they can't have the letters
   in order, and say how many points each of the rest must lose. Texts with the same rare letters are
   kept together, so most are never looked at.
3. **Masks** (screening.stet). For the survivors, likeliest first, SIMD comparisons build masks of each
   letter's positions and of word starts, and score eight texts at once. That ends when no survivor
   could make the list.
4. **Highlights** (placing.stet), for just the hits.

The benchmark is a busy kiosk's day. It builds a made-up directory of 10,000 places, with 20 names
each, five times, and makes 200,000 searches.

    stet build bench/main.stet -o tmp/bench && tmp/bench

On a shared Xeon with four cores, a build takes 45 to 90 ms, or 135 ms on one core. A search takes
about 13 µs on average and 2 to 4 ms at worst, and the day takes about a quarter longer without
AVX-512. The program peaks at about 60 MB, a third of which is its own list of entries.

Building uses every core that's idle, and a search uses one. A `limit` over 8 skips the first stage's
shortcut, which doubles the time. These are much slower than usual: a limit in the thousands, many
names of 64 letters or more, and names with combining marks, as Hindi and Thai have.

## What's proved and what's tested
Proved, for every search that returns:
- No place is listed twice, and the list is no longer than its limit.
- The hits are in order of fit and then score, so nothing else comes before a hit that was recognized
  as an exact airport code or flight number. Recognizing those is only tested.
- Once a match is offered to the list, it's only left out if its place is listed with one at least as
  good, or the list is full of better ones. That the right matches are offered is only tested.

Only tested:
- The ranking equals a plain scoring of every entry, on generated directories (tests/plain.tests), and
  so do the highlights on one like the benchmark's (tests/kiosk.tests). That's the only check on the
  stages above, apart from each one's own tests.
- Every airport code and flight number finds its places, and puts them first.
- The highlights spell the query in order. A character of several letters, such as ß, is highlighted
  whole even if only part of it was typed.
- Case and accents are ignored, and words are split where NOTES.md says. The table that does most of
  that agrees with the slow reader on every character that it covers.
- No name or query causes a panic. Indexes and sums that aren't proved safe are checked at run time.
