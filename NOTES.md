# Notes

## Open questions
- **Should Arabic's ٱ (U+0671) be read as ا?** Its wasla is one of Arabic's marks, which count as
  accents. But the ticket on other spellings doesn't list it, and asks that other answers stay as they
  were. So it's still a letter of its own, and "الرياض" doesn't find ٱلرِّيَاض.

## Rules that must always hold
1. If I type an airport's code or a flight number, that place comes first.
2. The highlighted letters spell what I typed, in order, whatever their case and accents, apart from
   the one letter that a near hit says was left out.
3. No place is listed twice, however many of its names match.
4. I get the list that plainly scoring every entry would give, trying every left-out letter if the
   search forgives. No shortcut loses or moves a place.
5. Nothing that I type crashes the kiosk.
6. A place that's listed when I type a small kana is also listed while that kana is still large.
7. Forgiving never shows a code or a flight number that lacks a letter that I typed, and never moves
   or changes a hit for a whole code, flight number or name.
8. Featuring a place changes only where it stands. Its hit has the same text, highlights, fit and
   score, and the places that aren't lifted keep their order.
9. A shorter limit gives the start of the longer list.
10. An airport code or a flight number that I type, however it's padded, comes before a featured
    place. An airline's or a shop's code doesn't come before one that's lifted.
11. Where two spellings are read alike, such as և and եվ, I get the same places, in the same order and
    with the same fits and scores, whichever I type or the directory uses.

## Other rules
- A directory has no limit on its size. Lists are short, so a limit in the thousands may be slow.
- An airport's code or a flight number beats the same code on an airline or a shop. Places that tie,
  such as two stops of one flight, all come before everything else.
- What's typed and the directory's texts are read alike. A hit shows the directory's own spelling.
- A character of several letters is highlighted whole, even if only part of it was typed. That goes
  for ß, æ, þ and և, and for a Korean, Hindi or Malayalam syllable. A chillu in its older form is one
  character with a consonant that follows it, so a highlight there can be longer than in the newer.
- Text with no letter or digit finds nothing. A name, alias or code with none is never matched.
- All of the typed letters have to be in one name, alias, code or flight number. A search that
  forgives may leave one out, but there's no allowance for words in another order.
- A word starts after a space, punctuation or a symbol, at a capital after a small letter, and
  wherever letters, digits and Chinese characters meet. After an apostrophe, a capital starts one
  and a small letter doesn't. The apostrophes are ' ‘ ’ ʻ ʼ ʾ and ʿ. Each stays one when an accent or
  an invisible character follows it. Before a mark that counts as a letter, such as a Hindi vowel
  sign, ' splits a word, though ’ doesn't.
- ℹ (U+2139), with or without U+FE0F, is a symbol like any other emoji. It splits words, and is never
  matched or highlighted. A directory refuses an entry that has nothing else to find it by.
- An invisible character, such as a soft hyphen or a zero-width space, doesn't split a word.
- Spaces and punctuation are never highlighted, and don't have to be typed, even in an exact code.
- Digits match across scripts, and full-width letters match ordinary ones.
- A flight's number starts at the first digit after the airline's two characters, in any script. 901
  and G 105 have no such airline, so their numbers start at their first digit.
- Zeros can pad a flight's number to at most four digits, and the hit shows the padding that matched.
  Part of a padding matches too, so "ua00" lists UA 90 as UA 0090.
- If several of a place's texts match equally well, the hit shows the first: its name, then its
  aliases, codes and flights.
- Hiragana matches katakana, and voicing marks count as accents. A small kana is read as its large
  one, in hiragana, katakana and half-width. ー is a letter.
- A voicing mark by itself, ゛ or ゜ (U+309B or U+309C), neither matches nor splits a word. Like a
  zero-width space, it isn't highlighted or struck out.
- þ is read as "th", as ß is read as "ss". ة, ۀ (U+06C0) and ە (U+06D5) are read as ه.
- The mark on й is an accent, as are those on ё, ї, ў, ґ and the like. қ and the other letters that an
  alphabet adds to Russian's are letters of their own, so such a place needs an alias.
- A Malayalam chillu is read as its consonant and a virama, like its older form with U+200D. So
  ൺ ൻ ർ ൽ ൾ ൿ are ണ് ന് ര് ല് ള് ക്, and U+0D54 to U+0D56 are മ് യ് ഴ്.
- Armenian's և, եւ and եվ are all read as the two letters եվ, in either case. Anywhere but straight
  after ե, ւ is a letter of its own. An accent or an invisible character between the two doesn't part
  them, but a space, a symbol or any punctuation does, even an apostrophe.
- Korean is compared key by key, so a half-typed syllable or initial consonants alone will match.
- The marks of Arabic and Hebrew count as accents, apart from the wasla on ٱ. So does the nukta, in any
  script. That's any mark that Unicode names or classes as one, such as Javanese's cecak telu, but not
  Burmese's dot below, which is a tone.
- The other marks of Hindi, Thai and other scripts count as letters, be they vowel signs, tones, ं or
  the virama. So does Greek's iota subscript.

## Forgiving a slip
- A name or an alias is a near match if it has all but one of the typed letters, in order. Any one
  may be left out. A code or a flight number never is, but a name that's spelled like one may be.
- There are near matches only when 4 to 32 letters are typed, and no digit. Letters are counted and
  left out as they're read, so ß is two and Korean goes key by key. A digit is anything that's read
  as 0 to 9, such as ٥ or ②, but not 五.
- A near match scores what the other letters would earn if that one had never been typed, less 8, and
  is only listed if that's over 0. Its fit is always partial.
- Near and ordinary matches share one list and one limit. At the same fit and score, an ordinary one
  comes first. A place is listed under its best match, which may be near though it has an ordinary one.
- If a place's near matches tie, the hit shows the first text, and leaves out the last letter that
  gives that text that score.
- A near hit gives the bytes of the whole typed character that held the left-out letter, with its
  accents. Its highlights are those that the other letters would get.

## Featuring a place
- A featured place of any kind is lifted when its name or an alias starts with the typed letters,
  wherever the spaces are. A later word, scattered letters, a near match, a code or a flight never lifts it.
- A lifted place comes before every other, apart from those of rule 10. If it shares the typed airport
  code or flight number, it comes first among the places that have the same fit.
- Lifted places keep their usual order among themselves, and count toward the limit.
- A lifted place is still listed under its best match. That may be another text than the one that
  lifted it, such as its code, or a near match.
