# Notes

## Open questions
- **What is highlighted when one character stands for several letters?** "gies" is on the way to
  "Gießen", but ends halfway through ß. We keep the match and highlight the whole character, so the
  highlight can hold more than was typed. The same goes for æ, and for a Korean or Hindi syllable.
- **Who is first when places share a code?** An airport's code or a flight number beats the same
  code on an airline or a shop. Places that tie, such as two stops of one flight, all come before
  everything else.
- **How large is a directory?** SPEC.md doesn't say. We set no limit, and time 10,000 places with 20
  names each, which is about every airport that has a code.
- **Will anyone ask for every match?** SPEC.md wants a short list, so a long one's time grows with
  the square of its length. README.md has the figures. Sorting once would mend that, but needs a
  second way of ranking, with its own proof.
- **Should more marks count as accents?** Hindi's dots and Thai's tones are letters, so typing one
  that the name lacks finds nothing. Small kana are letters too, so とうきょう leaves the list while
  とうきよ is on the way to it. Ignoring them would find more places, and tell fewer apart.
- **Should more letters have a plain spelling?** "thors" doesn't find Þórshöfn, nor к find қ. The ʾ
  and ʿ of romanized Arabic are letters and not apostrophes, so "hail" is only part of Ḥāʾil, and
  "Ṣanʿāʾ" doesn't find Sana'a. For now such a place needs an alias.

## Rules that must always hold
1. If I type an airport's code or a flight number, that place comes first.
2. The highlighted letters spell what I typed, in order, whatever their case and accents.
3. No place is listed twice, however many of its names match.
4. I get the list that plainly scoring every entry would give. No shortcut loses or moves a place.
5. Nothing that I type crashes the kiosk.

## Other rules
- Text with no letter or digit finds nothing. A name, alias or code with none is never matched.
- All of the typed letters have to be in one name, alias, code or flight number. There's no allowance
  for a wrong letter, or for words in another order.
- A word starts after a space, punctuation or a symbol, at a capital after a small letter, and
  wherever letters, digits and Chinese characters meet. After an apostrophe, a capital starts one
  and a small letter doesn't.
- Spaces and punctuation are never highlighted, and don't have to be typed, even in an exact code.
- Digits match across scripts, and full-width letters match ordinary ones.
- A flight's number starts at the first digit after the airline's two characters, in any script. 901
  and G 105 have no such airline, so their numbers start at their first digit.
- Zeros can pad a flight's number to at most four digits, and the hit shows the padding that matched.
  Part of a padding matches too, so "ua00" lists UA 90 as UA 0090.
- If several of a place's texts match equally well, the hit shows the first: its name, then its
  aliases, codes and flights.
- Hiragana matches katakana, and voicing marks count as accents. So does the mark on й.
- Korean is compared key by key, so a half-typed syllable or initial consonants alone will match.
- The marks of Arabic and Hebrew count as accents. Those of Hindi, Thai and other scripts count as
  letters, be they vowel signs, tones or dots. So does Greek's iota subscript.
