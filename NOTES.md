# Notes

## Open questions about the spec
None.

## Rules that must always hold
1. Every word that a child couldn't read yet is marked, and no other word is.
2. A word with a listed letter group in it doesn't pass just because its single letters have been
   taught. Letters on both sides of the join of a base and its suffix aren't a group, unless they're
   a doubled consonant. Nor are those on both sides of a contraction's join.
3. My own division of a word always wins.
4. The story's level is exactly the latest lesson that any of its words needs.
5. A suggested word is one that I can use: it won't be marked.
6. My story is never lost or changed behind my back, and nor are someone else's changes to its file.
7. A word like "face" stays marked until its split pattern and its group are both taught, unless
   it's known by sight, allowed or divided by hand.
8. If I've changed my story, then when the editing ends it's in its file or in a rescue copy, unless
   neither can be written.
9. A rescue never changes my story's file, or an earlier copy.
10. A word that's read as a base and a suffix never passes before its base does, or before its
    suffix is taught, unless it's itself known by sight or allowed.
11. With a course that lists no suffix, each word is judged whole, unless it's a contraction or
    someone has divided it as a base and a suffix.
12. Allowing a word never changes the story's text, the lesson file or another story.
13. Allowing a word and then taking that back leaves the marks, level and practice as they were.
14. Whatever I replace in my story's file is in a rescue copy first, unless it was written during
    that very save.
15. A contraction never passes before its first word does, unless it's itself known by sight,
    allowed or divided by hand.
16. A word like "fancies" stays marked until the group at its i is taught, unless it's known by
    sight, allowed or divided by hand.

## Other rules
### Words
- Case doesn't matter, and nor do curly apostrophes, ligatures or invisible characters. Accents do.
  A capital stands for one small letter, so I is i and not ı, and Σ is σ and not ς.
- A hyphen parts two words. An apostrophe inside a word has to be taught, as the pattern `'` or in
  one such as `'s`, and one at either end is punctuation. The marks ‘ ‛ ʼ ´ ′ ＇ and a backtick count
  as apostrophes.
- A number is a word, so it's marked unless it's taught.
- A sight word that can be sounded out before its sight lesson passes from the earlier of the two.
- The lesson list shows each sight word once, as that lesson first writes it.
- Lessons may share a color on a terminal that has 256 colors or fewer.
- A story with a word that no lesson unlocks has no level, and is shown as "Beyond all lessons".
- "Exception" has two meanings. `exceptions:` lists words that don't sound as they're spelled, such
  as "was", which only a sight lesson can unlock. `divide:` lists words that the usual rule would
  divide wrongly, such as "mishap".
- A sight word, an exception or a division is for that exact word, and for those that are read with
  it as their base or their first word.
- The author's division applies to each use of the word in that story, and to no other story. It may
  have pieces that no lesson lists, and then the word is marked. It has to spell the word,
  so a word such as ½, whose plain form has punctuation in it, can't be divided.
- The author's division wins over a sight lesson too, and over allowing the word. The word needs
  just what its parts need, until the division is removed.

### Allowed words
- An allowed word counts as known by sight from lesson 1, in each of its uses in that story. So it
  carries over as a base, and is practice only once it can be sounded out.
- Ctrl-O is for the whole word at the cursor, so allowing "Rover's" doesn't allow "Rover".
- It stays allowed if it's deleted from the text. It's suggested only if it's listed too, and is
  then shown as "by sight" until it can be sounded out.
- The items of an `allow:` line are separated by spaces or commas. If one isn't one word, by the
  same rule as for `sight:`, the story is refused, with the line.
- Each is saved on a line of its own, in its plain form. A word such as ½, whose plain form isn't
  one word, is saved as it was written.

### Patterns
- The gap in a split pattern is one consonant other than w, x or y. It may be "th" if the pattern
  closes the word, which means that nothing follows but s, d or 's. `a_e` is the same as `a-e`.
- A consonant is any letter but a, e, i, o, u, æ, ø, œ and ı, with or without an accent.
- Between overlapping patterns of one length, a split pattern that doesn't close the word loses
  ("never" has `er`). Otherwise the leftmost wins, then a split pattern ("care" has `a-e`, and not
  `ar`), and then an ending.
- If a word is divided with a split pattern whose gap is one consonant standing alone, and that
  consonant and the pattern's closing letters spell a listed group, the group takes the consonant's
  place: "face" is `f a-e ce`. An ending such as `-le` isn't such a group.
- A written division may share letters in that way and no other, whether or not a lesson lists the
  group. So `c a-e ke` is kept and marked, and `wh a-e -le` is refused. The consonant may be w, x
  or y.
- In a written division, a split pattern may have any gap. It closes at the first place where its
  closing letters are free.
- An ending may be followed by an apostrophe, or by s if it has more than one letter.
- A pattern or a sight word that's listed in two lessons counts from the first.
- A lesson file is refused, with the line, if a word is both an exception and divided, or is divided
  in two ways. It's read once, at the start. Any of Unicode's line breaks ends a line of it.
- It's also refused if a `divide:` line isn't for exactly one word, such as `'tis`, by the same rule
  as for `sight:`. A story with such a line in its own settings opens, and keeps the line.

### Suffixes
- The first of these lines that fits a word gives the bases to try. Here y is a vowel unless it
  begins the word, and a digit or an apostrophe is neither a vowel nor a consonant.
  1. Ending in 's: what's left.
  2. Ending in ss or eed, or in s right after the word's only vowel: no suffix.
  3. Ending in ies or ied: y, and then ie (`puppy +es`, `pie +s`, `try +ed`, `tie +ed`).
  4. Ending in sses, xes, zzes, ches or shes: `+es`. Any other s: `+s`.
  5. Ending in ed or ing, where what's left:
     - ends in a doubled consonant other than f, l, s or z: undoubled, and then as it is.
     - ends in c or v, or in its only vowel and one consonant other than w or x: with e added.
     - is anything else, even if it ends in g: as it is, and then with e.
- The base is the first that the lesson file has as a word, sight word, exception or divided word,
  and else the first. `--words`, the author's divisions and allowed words play no part in that
  choice.
- A word is judged whole if no vowel comes before its suffix, no lesson lists the suffix of the base
  that was chosen, or the word itself is an exception or is divided into pieces.
- A doubled consonant needs its pair only if a lesson lists that as a group, such as `pp` and not
  `-pp`. `+'s` doesn't need the pattern `'`.
- The group at an i that was a y has two letters or more, and isn't an ending or a split pattern.
  It's needed even if the base is known by sight, allowed or divided by hand.
- A written base is one word, by the same rule as for `sight:`. Before `+es`, `+ed` or `+ing`, its
  final e may drop, its final consonant may double, or its final y may become i.
- The base that's found for "OK'ed" is `ok'`, so it needs `'`. It can't be written in a division.
- A word that's divided with a suffix that no lesson lists is marked. If the lesson file divided it,
  its sight lesson still counts.

### Contractions
- The first word may be a sight word of any lesson, even one that isn't taught yet. Allowing or
  dividing a word doesn't make it a first word.
- A contraction may be a base, as in "doesn'ts", and its first word may have a suffix.
- A written division such as `did +n't` may have any first word, so that a story opens whatever
  becomes of its course. A lesson can't list `+n't` as a pattern.

### Reasons
- A reason names each pattern that's due at the word's lesson, in its base or added to it. A base is
  named only in quotes, with what it's waiting for, or as allowed. Of several bases, one inside
  another, it's the innermost that needs that lesson.

### Practice and suggestions
- The newest patterns are those of the last lesson so far that teaches any.
- A word is practice only if the child can sound all of it out at the chosen lesson. Each use
  counts.
- A word with a suffix is practice once its base, its suffix and any pair or group at its i all
  pass, even if the base is known only by sight. It practices what was added to the base, and
  whatever the base would practice alone.
- Suggestions come from the `words:`, `sight:` and `divide:` lines and from `--words`. The best 50
  are shown: those that finish the word at the cursor, and then those that start or end most like
  it. Among equals, practice comes first.
- A word that the lesson file supplies is suggested as it's first written there. Any other is in the
  form with the fewest capitals that `--words` has, and the first among equals.
- A suggestion keeps the capital of the word that it replaces, unless that would make it another
  word, as I would for ı.

### Saving
- A new story, or a plain text file, starts at lesson 1. The file isn't written until the text, the
  lesson, a division or what's allowed changes in the editor, or Ctrl-S is pressed. It's then saved
  with LF line ends, and no byte-order mark unless the text itself begins with U+FEFF.
- From then on, Ctrl-S and leaving check that the story is still in its file. One that has been
  removed is written again.
- A # comment in a story's settings is kept, and is saved on a line of its own at the end.
- If another program has changed the file, nothing is saved until the author chooses to replace it.
  Each press of that button copies what the file then holds, even if it's empty. If the file changes
  again before it's written, the editor asks again.
- The screen says where that copy is until Ctrl-S next saves, even if the replacing fails.
- A story that can't be saved when the editing ends gets a rescue copy and is printed, and the exit
  code is 1. The message says where the copy is, or why there's none. Control characters, other than
  tabs and line ends, are printed as U+FFFD, and are kept in the copy.
- Ctrl-C and signals save too. If the terminal is frozen, that waits until it takes output or is
  closed. Once the screen has closed, they're ignored, so the save, rescue and printing can finish.
- Ctrl-S and Ctrl-Q work in a dialog.
- Undo doesn't cover the lesson, a division or allowing, and Ctrl-Z never suspends the program.

### Rescue copies
- The rescue folder is the only place that the editor reads or writes besides the files that it's
  given. It's made when the first copy is. An empty XDG_STATE_HOME counts as not set, and a
  relative one starts at the working folder. If it can't be used, the folder under HOME isn't tried.
- A copy's name is the lowest number that makes it new, a hyphen and the name of the story's file,
  cut to 255 bytes.
- A copy of my story holds exactly what a save would have written. Only I can read a copy, and the
  editor never removes one.
- Opening any story says how many copies there are, and where, until my first key or paste, which
  still does its job. Nothing is said if there are none, or the folder can't be read. Each file in
  it counts, unless it's hidden.
