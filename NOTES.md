# Notes

## Open questions
- **Should ' stay an apostrophe when an accent or an invisible joiner (such as U+200C) follows it?**
  Today that pair splits a word, though ’, ʾ and the other apostrophes don't. The place is still
  found, with another score. It's left alone, since mending it changes answers for text that has no
  newly read character.

## Rules that must always hold
1. If I type an airport's code or a flight number, that place comes first.
2. The highlighted letters spell what I typed, in order, whatever their case and accents.
3. No place is listed twice, however many of its names match.
4. I get the list that plainly scoring every entry would give. No shortcut loses or moves a place.
5. Nothing that I type crashes the kiosk.
6. A place that's listed when I type a small kana is also listed while that kana is still large.

## Other rules
- A directory has no limit on its size. Lists are short, so a limit in the thousands may be slow.
- An airport's code or a flight number beats the same code on an airline or a shop. Places that tie,
  such as two stops of one flight, all come before everything else.
- What's typed and the directory's texts are read alike. A hit shows the directory's own spelling.
- A character of several letters is highlighted whole, even if only part of it was typed. That goes
  for ß, æ and þ, and for a Korean or Hindi syllable.
- Text with no letter or digit finds nothing. A name, alias or code with none is never matched.
- All of the typed letters have to be in one name, alias, code or flight number. There's no allowance
  for a wrong letter, or for words in another order.
- A word starts after a space, punctuation or a symbol, at a capital after a small letter, and
  wherever letters, digits and Chinese characters meet. After an apostrophe, a capital starts one
  and a small letter doesn't. The apostrophes are ' ‘ ’ ʻ ʼ ʾ and ʿ.
- An invisible character, such as a soft hyphen or a zero-width space, doesn't split a word.
- Spaces and punctuation are never highlighted, and don't have to be typed, even in an exact code.
- Digits match across scripts, and full-width letters match ordinary ones.
- A flight's number starts at the first digit after the airline's two characters, in any script. 901
  and G 105 have no such airline, so their numbers start at their first digit.
- Zeros can pad a flight's number to at most four digits, and the hit shows the padding that matched.
  Part of a padding matches too, so "ua00" lists UA 90 as UA 0090.
- If several of a place's texts match equally well, the hit shows the first: its name, then its
  aliases, codes and flights.
- Hiragana matches katakana, and voicing marks count as accents. A small kana is read as its large
  one, in hiragana, katakana and half-width. ー is a letter.
- þ is read as "th", as ß is read as "ss". ة is read as ه.
- The mark on й is an accent, as are those on ё, ї, ў, ґ and the like. қ and the other letters that an
  alphabet adds to Russian's are letters of their own, so such a place needs an alias.
- Korean is compared key by key, so a half-typed syllable or initial consonants alone will match.
- The marks of Arabic and Hebrew count as accents. So does the nukta, in any script. That's any mark
  that Unicode names or classes as one, such as Javanese's cecak telu, but not Burmese's dot below,
  which is a tone.
- The other marks of Hindi, Thai and other scripts count as letters, be they vowel signs, tones, ं or
  the virama. So does Greek's iota subscript.
