# Notes

## Rules that must always hold
1. If I type an airport's code or a flight number, that place comes first.
2. The highlighted letters spell what I typed, in order, whatever their case and accents, apart from
   the one letter that a near hit says was left out.
3. No place is listed twice, however many of its names match.
4. I get the list that plainly scoring every entry would give, trying every left-out letter if the
   search forgives. No shortcut loses or moves a place.
5. Nothing that I type crashes the kiosk.
6. A place that's listed when I type a small kana is also listed while that kana is still large.
7. Forgiving never shows a code or a flight number that lacks a letter that I typed, and never moves
   or changes a hit for a whole code, flight number or name.
8. Featuring a place changes only where it stands. Its hit has the same text, highlights, fit and
   score, and the places that aren't lifted keep their order.
9. A shorter limit gives the start of the longer list.
10. An airport code or a flight number that I type, however it's padded, comes before a featured
    place. An airline's or a shop's code doesn't come before one that's lifted.
11. Where two spellings are read alike, such as և and եվ, I get the same places, in the same order and
    with the same fits and scores, whichever I type or the directory uses.

## Other rules
SPEC.md and README.md give the rest, such as how hits are ranked, forgiven and lifted.

### Letters and words
What's typed and the directory's texts are read alike.
- Text with no letter or digit finds nothing. A name, alias or code with none is never matched.
- Spaces, punctuation and symbols are never highlighted, and don't have to be typed, even in an exact
  code. Every emoji but a keycap's digit is a symbol, even ℹ (U+2139), with or without U+FE0F.
- Accents and invisible characters neither match nor split a word. A soft hyphen and a zero-width space
  are invisible. So is a voicing mark by itself, ゛ or ゜ (U+309B or U+309C), which like a zero-width
  space isn't highlighted or struck out.
- Besides the usual accents, these marks count as accents: those on й, ё, ї, ў, ґ and the like, kana's
  voicing marks, Hebrew's and Arabic's marks, and the nukta in any script. A nukta is any mark that
  Unicode names or classes as one, such as Javanese's cecak telu, but not Burmese's dot below, which is
  a tone. The other marks of Hindi, Thai and other scripts count as letters, be they vowel signs, tones,
  ं or the virama. So does Greek's iota subscript.
- ٱ (U+0671) and ー are letters of their own. So are қ and the other letters that an alphabet adds to
  Russian's.
- These are read alike:
  - Digits in any script, such as 5, ٥ and ⑤. 五 isn't a digit.
  - Full-width letters and ordinary ones.
  - þ and "th", and ß and "ss".
  - ة, ۀ (U+06C0), ە (U+06D5) and ه.
  - Hiragana and katakana. A small kana is read as its large one in both, and in half-width.
  - A Malayalam chillu, its older form with U+200D, and its consonant with a virama. So ൺ ൻ ർ ൽ ൾ ൿ are
    ണ് ന് ര് ല് ള് ക്, and U+0D54 to U+0D56 are മ് യ് ഴ്.
  - Armenian's և, եւ and եվ, in either case, which are all the two letters եվ. Anywhere but straight
    after ե, ւ is a letter of its own. An accent or an invisible character between the two doesn't part
    them, but a space, a symbol or any punctuation does, even an apostrophe.
- Korean is compared key by key, so a half-typed syllable or initial consonants alone will match.
- A word starts after a space, punctuation or a symbol, at a capital after a small letter, and
  wherever letters, digits and Chinese characters meet. After an apostrophe, a capital starts one
  and a small letter doesn't. The apostrophes are ' ‘ ’ ʻ ʼ ʾ and ʿ. Each stays one when an accent or
  an invisible character follows it. Before a mark that counts as a letter, such as a Hindi vowel
  sign, ' splits a word, though ’ doesn't.

### Flights
- A flight's number starts at the first digit after the airline's two characters, in any script. 901
  and G 105 have no such airline, so their numbers start at their first digit.
- Zeros can pad a flight's number to at most four digits, and the hit shows the padding that matched.
  Part of a padding matches too, so "ua00" lists UA 90 as UA 0090.

### Searches and hits
- A directory has no limit on its size.
- A place's best match may be a near one, though it has an ordinary one too. If several of its texts
  match equally well, the hit shows the first, in the directory's own spelling: its name, then its
  aliases, codes and flights. A near hit leaves out the last letter that gives that text that score.
- A search that forgives counts letters and leaves them out as they're read, so ß is two and Korean
  goes key by key. A near hit's score and highlights are worked out as if that letter had never been
  typed.
- A character of several letters is highlighted or struck out whole, with its accents, even for just
  one of its letters. That goes for ß, æ, þ and և, and for a Korean, Hindi or Malayalam syllable. A
  chillu in its older form is one character with a consonant that follows it, so a highlight there can
  be longer than in the newer.
