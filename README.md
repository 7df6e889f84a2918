# typeahead
Finds destinations, airlines and shops from a few scattered letters, and says which letters matched.
"sfran" finds **S**an **Fran**cisco. Case, accents and punctuation are ignored, and a place can have
aliases in any language. It needs no permissions.

## Using it
Add it to your program with `stet add PATH/TO/THIS/FOLDER kiosk/typeahead`. Build a `Directory` once,
and search it at each keystroke.

```stet
import kiosk/typeahead { Directory, Entry }

fn main() {
  // List the most wanted places first, since that order settles ties.
  directory = Directory([
    Entry { id: "sfo", kind: :destination, name: "San Francisco", codes: ["SFO"] },
    Entry { id: "muc", kind: :destination, name: "Munich", aliases: ["München"] },
    Entry { id: "lhr", kind: :destination, name: "London", flights: ["UA 901"] },
  ])

  for typed in ["sfran", "munch", "ua901"] {
    for hit in directory.search(typed) { Console.print("{hit.name}: {hit.marked("[", "]")}") }
  }
}
```
```text
San Francisco: [S]an [Fran]cisco
Munich: [Münch]en
London: [UA] [901]
```

| Call | What it does |
|-|-|
| `Directory(entries)` | Indexes the entries. It fails if two have the same id, or one has no letter or digit to find it by. To change a directory, build a new one. |
| `directory.search(typed, limit: 8)` | Returns the best hits. Each has the place's `id`, `kind` and `name`, the text that `matched`, and its `highlights` as spans of bytes. |
| `hit.marked(open, close)` | Returns the matched text with marks around its highlights. It escapes nothing. |

The demo searches a small terminal's directory:

    stet build demo/main.stet -o tmp/demo && tmp/demo sfran fra ua90 東京

## Ranking
A name, alias, code or flight number matches if it has the typed letters in order. A place is ranked
by its best match. First comes the hit's `fit`, from best to worst:

1. All of a destination's code or of a flight number
2. A flight number with other leading zeros, such as UA0901 for UA 901
3. All of an airline's or a shop's code
4. All of a name or an alias
5. Part of any of those

Next comes its `score`, and then the directory's order. The letters are placed to score most:

| A typed letter that lands | Points |
|-|-|
| Just after the one before it, or at the very start | 5 |
| Otherwise, at the start of a word | 4 |
| Anywhere else | 0 |
| At the start of a word, when it was typed first or after a space or punctuation | 3 more |

## Speed
A sieve of bit columns rejects 512 texts at a time, if they lack a typed letter or can't score enough
to make the list. For each survivor, SIMD comparisons build masks of each letter's positions and of
word starts, which reject most of the rest. Only what's left is scored.

    stet build bench/main.stet -o tmp/bench && tmp/bench 10000

That makes up 10,000 places, each with 20 names, two codes and a flight. On one core of an AMD EPYC
they're indexed in 0.3 s, and the whole program peaks at about 80 MB. Half of all keystrokes take
under 30 µs, 99% under 1 ms, and the slowest about 4 ms. A search is slower if it asks for thousands
of hits, or if a query and a name both have thousands of letters.

## What's proved and what's tested
Proved, for every search that returns:
- No place is listed twice, and the list is no longer than its limit.
- The hits are in order of fit and then score, so nothing else comes before a hit that was recognized
  as an exact airport code or flight number. Recognizing those is only tested.
- Once a match is offered to the list, it's only left out if its place is listed with one at least as
  good, or the list is full of better ones. That the right matches are offered is only tested.

Only tested:
- The ranking equals a plain scoring of every entry (tests/plain.tests), on generated directories.
- Every airport code and flight number finds its places, and puts them first.
- The highlights spell the query in order. A character of several letters, such as ß, is highlighted
  whole even if only part of it was typed.
- Case and accents are ignored, and words are split where NOTES.md says.
- No name or query causes a panic. Indexes and sums that aren't proved safe are checked at run time.
