# Reviews

## 2027-01-08, at 55fafa9
Three small bugs, all in how text is read. None was found in ranking, forgiving or featuring.

### Bugs, worst first
1. **A Malayalam name isn't found by typing just what it shows.** A final consonant (a chillu) has two
   encodings that look the same: an older one of three code points, and a newer one of one.
   - Input: London, named `"ലണ്ട\u{d28}\u{d4d}\u{200d}"`. Type `"ലണ്ട\u{d7b}"`. Both show as ലണ്ടൻ.
   - Right: London, as a whole name. It has the typed letters, and README.md allows any language.
   - Got: nothing, and nothing with the two the other way round. Of the 389 Malayalam place names in
     Debian's iso-codes, 216 have the older form. Typed in the newer, none is found, and forgiving
     finds 148 as near matches.
2. **Case isn't ignored for Armenian's և.**
   - Input: Yerevan, named Երևան. Type it in capitals as Armenia writes it, "ԵՐԵՎԱՆ", or just "ԵՐԵՎ".
   - Right: Yerevan, since SPEC.md ignores case. և has no capital of its own, and is written ԵՎ.
   - Got: nothing. Nor does "Երևան" find a place named ԵՐԵՎԱՆ. Only the classical spelling ԵՐԵՒԱՆ,
     which is Unicode's default for capitals, matches. Forgiving finds it, but strikes out the Վ.
3. **The emoji ℹ️ is read as the letter i,** which can keep a featured place off the list.
   - Input: Innsbruck, Indianapolis and a featured "ℹ️ Information" (U+2139 U+FE0F). Type "in".
   - Right: ℹ️ [In]formation first, with 13. In NOTES.md a symbol only splits words, and "🅿️ Parking",
     "Ⓜ️ Metro" and "🛈 Information" are all lifted. Unicode does class this one emoji as a letter.
   - Got: it's last, with 12, and isn't listed if eight places start with "In". "i" highlights the
     emoji, and "information" is partial and not a whole name.

### For the owner to decide
Each follows NOTES.md, but could hurt a traveler.
- **Should a number after a single letter keep all its digits?** A train listed as G105 is read as
  airline G1's flight 05. So "G15" and "G1005" list its destination as the same flight, and show that
  wrong number, while "G0105" finds nothing. 第901便 passes for 第91便 in the same way. "G 105" is right.
- **Should a featured place pass an airline's whole code?** "ba" lists a featured Bagel Factory before
  British Airways, and alone with a limit of 1. NOTES.md's open question touches on this.
- **Should ʹ, ʺ and ʽ (U+02B9, U+02BA and U+02BD) be apostrophes?** Romanized names have them, and they're
  read as letters. "lv" lifts a featured L'viv but not Lʹviv, and "Kazanʹ" doesn't find Kazan.
- **Should words match in another order?** "heathrow london" doesn't find London Heathrow, even forgiving.

### What was tried
All through a built caller, which isn't committed. Nothing else went wrong.
- 445,000 searches of generated directories with many ties, at limits from 1 to 1,000, forgiving or not,
  and with spaces typed inside words. The full lists matched a new plain version written from README.md
  and NOTES.md, shorter lists were their starts, and featuring changed no hit's text or highlights.
- 126,000 real place names in 162 languages. Each was typed in upper and lower case, decomposed, without
  accents, without punctuation, and a character at a time, and its highlights were checked when whole.
- 120,000 searches of names and flights made of stray marks, joiners, controls and odd digits, with
  `hit.marked` on each hit. Also no entries, a repeated id, limits of 0 and 2^56, and README.md's example.
- Sizes around 64, 512, 1,024 and 65,536 places; 300,000 equal names; 100,000 featured places; a place
  with 200,000 aliases; and names and queries of 100,000 letters. No build or search took a second.

## 2027-01-08, at a0afd71: a second review
Three more small bugs in how text is read. In each, a mark that NOTES.md calls an accent isn't ignored.
Again none was found in ranking, forgiving or featuring.

### Bugs, worst first
1. **Persian's ۀ (U+06C0) doesn't match ه,** with or without its hamza.
   - Input: the United States, named `"ایالات متحده\u{654} آمریکا"` as in iso-codes.
     Type `"ایالات متحد\u{6c0} آمریکا"`, which looks the same.
   - Right: that place, as a whole name. Arabic's marks are accents, and the hamza on أ is ignored.
   - Got: nothing, and the same for all 12 real Persian names with that ending. A name that's written
     with U+06C0 isn't found by a plain ه either. Forgiving finds it, but strikes out a correct letter.
2. **The wasla on ٱ (U+0671) isn't ignored,** so a name that's written with all its marks is lost.
   - Input: Riyadh, named ٱلرِّيَاض. Type "الرياض", or just "الر".
   - Right: Riyadh, since Arabic's marks are accents. The name's other marks are ignored.
   - Got: nothing. Forgiving finds it by the whole name, but strikes out the first letter.
3. **A voicing mark that stands by itself, ゛ or ゜ (U+309B or U+309C), is read as a space.** A Japanese
   keyboard has a key for each.
   - Input: Guam, named グアム, and the UK, named グレートブリテン及び北アイルランド連合王国. Type "ク゛ア".
   - Right: Guam with 13, and then the UK with 12, as "グア" and "ｸﾞｱ" give. Voicing marks are accents,
     though Unicode does class these two as symbols.
   - Got: the UK first, with 15. It's rare: of 5,717 starts of real names typed that way, 35 get
     another first hit.

### For the owner to decide
None breaks a written rule, but each could hurt a traveler.
- **Should typed accents settle a tie?** With Paris (パリ) listed before Bali (バリ), typing exactly "バリ"
  puts Paris first, and shows only Paris with a limit of 1. No spelling in kana puts Bali first.
- **Should a name and its code match together?** "new york jfk" doesn't find New York, whose code is
  JFK, even forgiving.
- **Should ue, oe and aa match ü, ö and å?** "muenchen", "koeln" and "aarhus" don't find München, Köln
  and Århus in an ordinary search. They need an alias.
- **Should more look-alikes match?** Thai's แ typed as เ twice finds none of the 45 real cities that have
  it. Urdu's ہ typed as Arabic's ه loses Lahore, لاہور.
- **Should a highlight keep a Burmese vowel sign with its consonant,** as it does a Hindi one? "ပ" gives
  Paris as [ပ]ါရီ, so the next piece starts with a bare mark. A highlight ends just before ာ, ါ or း at
  some keystroke for 323 of 428 real cities. That's where Unicode's default ends the character.
- **Should a flight that's more than one bare number be refused?** "UA 901 / LH 90" is accepted, but
  "lh90" then lists LH 901's destination above it. "easyJet U2 812" is padded inside the airline's code,
  so "u20812" finds nothing, and "u00" shows a flight "U002 812".

### What was tried
All through built callers, which aren't committed. Nothing else went wrong.
- 48,000 city names in 159 of ICU's locales, typed whole. Their letters were compared with those that each
  language's collation takes as equal, and each letter that Unicode names "X with Y" with its X.
- Nearly every character up to U+FFFF, which the fast table and the slow reader read alike. Also 2,000
  searches that stop at a small kana, which give the same hits while it's still large.
- 122,000 searches aimed at ties within a place, with names around 64 letters, 40 near-equal aliases,
  queries around 32 letters, and padded flights. The text shown and the letter left out matched a new
  plain version. The usual, `--no-avx512` and `--dev` builds agreed, and no limit changed a highlight.
- 20,000 searches of one directory from several threads, four directories built at once, a copy that
  outlives its original, 1,000 rebuilds (73 MB at most), and bad entries after 2,000 good ones.
- Runs of 100,000 marks, joiners, flags, jamo or zeros, as a name, a flight and a query. None took a second.
- 10,000 airports' full names in 11 languages, typed with slips. No language averaged over 0.5 ms a
  keystroke. The benchmark's times are about those in README.md. Its name of 16,000 equal letters takes
  2.3 GB to search, but no real name is like that.
- The demo, with empty and invalid arguments, and the package added to another project by `stet add`.
