# Reviews

## 2027-01-08, at 55fafa9
Three small bugs, all in how text is read. None was found in ranking, forgiving or featuring.

### Bugs, worst first
1. **A Malayalam name isn't found by typing just what it shows.** A final consonant (a chillu) has two
   encodings that look the same: an older one of three code points, and a newer one of one.
   - Input: London, named `"ലണ്ട\u{d28}\u{d4d}\u{200d}"`. Type `"ലണ്ട\u{d7b}"`. Both show as ലണ്ടൻ.
   - Right: London, as a whole name. It has the typed letters, and README.md allows any language.
   - Got: nothing, and nothing with the two the other way round. Of the 389 Malayalam place names in
     Debian's iso-codes, 216 have the older form. Typed in the newer, none is found, and forgiving
     finds 148 as near matches.
2. **Case isn't ignored for Armenian's և.**
   - Input: Yerevan, named Երևան. Type it in capitals as Armenia writes it, "ԵՐԵՎԱՆ", or just "ԵՐԵՎ".
   - Right: Yerevan, since SPEC.md ignores case. և has no capital of its own, and is written ԵՎ.
   - Got: nothing. Nor does "Երևան" find a place named ԵՐԵՎԱՆ. Only the classical spelling ԵՐԵՒԱՆ,
     which is Unicode's default for capitals, matches. Forgiving finds it, but strikes out the Վ.
3. **The emoji ℹ️ is read as the letter i,** which can keep a featured place off the list.
   - Input: Innsbruck, Indianapolis and a featured "ℹ️ Information" (U+2139 U+FE0F). Type "in".
   - Right: ℹ️ [In]formation first, with 13. In NOTES.md a symbol only splits words, and "🅿️ Parking",
     "Ⓜ️ Metro" and "🛈 Information" are all lifted. Unicode does class this one emoji as a letter.
   - Got: it's last, with 12, and isn't listed if eight places start with "In". "i" highlights the
     emoji, and "information" is partial and not a whole name.

### For the owner to decide
Each follows NOTES.md, but could hurt a traveler.
- **Should a number after a single letter keep all its digits?** A train listed as G105 is read as
  airline G1's flight 05. So "G15" and "G1005" list its destination as the same flight, and show that
  wrong number, while "G0105" finds nothing. 第901便 passes for 第91便 in the same way. "G 105" is right.
- **Should a featured place pass an airline's whole code?** "ba" lists a featured Bagel Factory before
  British Airways, and alone with a limit of 1. NOTES.md's open question touches on this.
- **Should ʹ, ʺ and ʽ (U+02B9, U+02BA and U+02BD) be apostrophes?** Romanized names have them, and they're
  read as letters. "lv" lifts a featured L'viv but not Lʹviv, and "Kazanʹ" doesn't find Kazan.
- **Should words match in another order?** "heathrow london" doesn't find London Heathrow, even forgiving.

### What was tried
All through a built caller, which isn't committed. Nothing else went wrong.
- 445,000 searches of generated directories with many ties, at limits from 1 to 1,000, forgiving or not,
  and with spaces typed inside words. The full lists matched a new plain version written from README.md
  and NOTES.md, shorter lists were their starts, and featuring changed no hit's text or highlights.
- 126,000 real place names in 162 languages. Each was typed in upper and lower case, decomposed, without
  accents, without punctuation, and a character at a time, and its highlights were checked when whole.
- 120,000 searches of names and flights made of stray marks, joiners, controls and odd digits, with
  `hit.marked` on each hit. Also no entries, a repeated id, limits of 0 and 2^56, and README.md's example.
- Sizes around 64, 512, 1,024 and 65,536 places; 300,000 equal names; 100,000 featured places; a place
  with 200,000 aliases; and names and queries of 100,000 letters. No build or search took a second.
