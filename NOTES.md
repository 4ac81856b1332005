# Notes

## Open questions about the spec
None.

## Rules that must always hold
1. Every word that a child couldn't read yet is marked, and no other word is. So a suggested word is
   one that I can use: it won't be marked.
2. A word with a listed letter group in it doesn't pass just because its single letters have been
   taught. A word like "face" waits for both its split pattern and its group, and one like "fancies"
   for the group at its i, unless it's known by sight, allowed or divided by hand. Letters on both
   sides of the join of a suffix or a contraction aren't a group, unless they're a consonant that
   the suffix doubled.
3. A word that's read as a base and a suffix never passes before its base does, or before its suffix
   is taught, and a contraction never passes before its first word does. That's unless the word is
   itself known by sight or allowed, or is divided by hand in another way.
4. My own division of a word always wins, even over a sight lesson or allowing the word.
5. The story's level is exactly the latest lesson that any of its words needs.
6. Allowing a word never changes the story's text, the lesson file or another story, and taking it
   back leaves the marks, level and practice as they were.
7. My story is never lost or changed behind my back. If I've changed it, then when the editing ends
   it's in its file or in a rescue copy, unless neither can be written.
8. Nor are someone else's changes to its file. Whatever I replace there is in a rescue copy first,
   unless it was written during that very save.
9. A rescue never changes my story's file, or an earlier copy.

## Other rules
### Words
- Case doesn't matter, and nor do curly apostrophes, ligatures or invisible characters. Accents do.
  A capital stands for one small letter, so I is i and not ı, and Σ is σ and not ς.
- A hyphen parts two words. An apostrophe inside a word has to be taught, as the pattern `'` or in
  one such as `'s`, and one at either end is punctuation. The marks ‘ ‛ ʼ ´ ′ ＇ and a backtick count
  as apostrophes.
- A number is a word, so it's marked unless it's taught.
- A sight word, an exception, a division or an allowed word is for that exact word, and for those
  that are read with it as their base or their first word. So allowing "Rover's" doesn't allow
  "Rover".
- Wherever a word is listed (`sight:`, `exceptions:`, `allow:`, a lesson file's `divide:` or a
  written base), it has to be exactly one word, which `'tis` isn't. But a story's own `divide:` line
  for such a word is accepted and kept.
- The lesson list shows each sight word once, as that lesson first writes it.
- Lessons may share a color on a terminal that has 256 colors or fewer.
- A story with a word that no lesson unlocks has no level, and is shown as "Beyond all lessons".

### The lesson file and a story's settings
- The items of a line are separated by spaces or commas. A mistake is refused, with its line.
- A lesson file can't have a word that's both an exception and divided, or is divided in two ways.
  It's read once, at the start. Any of Unicode's line breaks ends a line of it.
- Each allowed word is saved on a line of its own, in its plain form. A word such as ½, whose plain
  form isn't one word, is saved as it was written.
- A # comment in a story's settings is kept, and is saved on a line of its own at the end.

### Patterns
- The gap in a split pattern is one consonant other than w, x or y. It may be "th" if the pattern
  closes the word, which means that nothing follows but s, d or 's. `a_e` is the same as `a-e`.
- A consonant is any letter but a, e, i, o, u, æ, ø, œ and ı, with or without an accent.
- An ending such as `-le` may be followed by an apostrophe, or by s if it has more than one letter.
- Between overlapping patterns of one length, a split pattern that doesn't close the word loses
  ("never" has `er`). Otherwise the leftmost wins, then a split pattern ("care" has `a-e`, and not
  `ar`), and then an ending.
- An ending isn't a group, so it never shares a split pattern's letters as `ce` does in "face".

### Suffixes
- The first of these lines that fits the end of a word gives the bases to try. Here y is a vowel
  unless it begins the word, and a digit or an apostrophe is neither a vowel nor a consonant.
  1. 's: what's left.
  2. ss or eed, or an s right after the word's only vowel: no suffix.
  3. ies or ied: y, and then ie (`puppy +es`, `pie +s`, `try +ed`, `tie +ed`).
  4. sses, xes, zzes, ches or shes: `+es`. Any other s: `+s`.
  5. ed or ing, where what's left:
     - ends in a doubled consonant other than f, l, s or z: undoubled, and then as it is.
     - ends in c or v, or in its only vowel and one consonant other than w or x: with e added.
     - is anything else, even if it ends in g: as it is, and then with e.
- The base is the first that the lesson file has as a word, sight word, exception or divided word,
  and else the first. The author's divisions and allowed words play no part in that choice.
- A word is judged whole if no vowel comes before its suffix, or no lesson lists the suffix of the
  base that was chosen.
- A doubled consonant's pair has to be listed as a group to be needed, such as `pp` and not `-pp`.
  `+'s` doesn't need the pattern `'`.
- The group at an i that was a y has two letters or more, and isn't an ending or a split pattern.
  It's needed even if the base is known by sight, allowed or divided by hand.
- The base that's found for "OK'ed" is `ok'`, so it needs `'`. It can't be written in a division.

### Contractions
- The first word may be a sight word of any lesson, even one that isn't taught yet. Allowing or
  dividing a word doesn't make it a first word.
- A contraction may be a base, as in "doesn'ts", and its first word may have a suffix.
- A lesson can't list `+n't` as a pattern.

### Written divisions
- The author's division applies to each use of the word in that story, and to no other story.
- A division has to spell its word, so a word such as ½, whose plain form has punctuation in it,
  can't be divided.
- It may have a piece or a suffix that no lesson lists, and then the word is marked. If it's the
  lesson file's division, the word's sight lesson still counts. A contraction may have any first
  word, as in `did +n't`. So a story opens whatever becomes of its course.
- A split pattern may have any gap. It closes at the first place where its closing letters are free.
- Pieces may share letters as in `f a-e ce`, and in no other way, whether or not a lesson lists the
  group. So `c a-e ke` is kept and marked, and `wh a-e -le` is refused. The consonant may be w, x
  or y.

### Reasons
- A reason names each pattern that's due at the word's lesson, in its base or added to it. A base is
  named only in quotes, with what it's waiting for, or as allowed. Of several bases, one inside
  another, it's the innermost that needs that lesson.

### Practice and suggestions
- Each use of a word counts as practice.
- Suggestions come from the `words:`, `sight:` and `divide:` lines and from `--words`. The best 50
  are shown: those that finish the word at the cursor, and then those that start or end most like
  it. Among equals, practice comes first.
- Of the ways that a word is written in the lesson file, or with equally few capitals in `--words`,
  the first is suggested.
- A suggested word is shown as "by sight" until it can be sounded out.
- A suggestion keeps the capital of the word that it replaces, unless that would make it another
  word, as I would for ı.

### Saving
- A new story, or a plain text file, starts at lesson 1. The file isn't written until the text, the
  lesson, a division or what's allowed changes in the editor, or Ctrl-S is pressed. It's then saved
  with LF line ends, and no byte-order mark unless the text itself begins with U+FEFF.
- From then on, Ctrl-S and leaving check that the story is still in its file. One that has been
  removed is written again.
- Each press of the button that replaces the file copies what it then holds, even if it's empty. If
  it changes again before it's written, the editor asks again. The screen says where the copy is
  until Ctrl-S next saves, even if the replacing fails.
- Ctrl-C saves too, and so do the signals SIGINT, SIGTERM, SIGHUP and SIGQUIT. If the terminal is
  frozen, that waits until it takes output or is closed. Once the screen has closed, they're
  ignored, so the save, rescue and printing can finish.
- When a story is printed, the message says where its rescue copy is, or why there's none. Control
  characters, other than tabs and line ends, are printed as U+FFFD, and are kept in the copy.
- Ctrl-S and Ctrl-Q work in a dialog.
- Undo doesn't cover the lesson, a division or allowing, and Ctrl-Z never suspends the program.

### Rescue copies
- The rescue folder is the only place that the editor reads or writes besides the files that it's
  given. It's made when the first copy is. An empty XDG_STATE_HOME counts as not set, and a
  relative one starts at the working folder. If it can't be used, the folder under HOME isn't tried.
- A copy's name is the lowest number that makes it new, a hyphen and the name of the story's file,
  cut to 255 bytes.
- The notice of how many copies there are stays until my first key or paste, which still does its
  job. There's no notice if there are none, or the folder can't be read. Each file in it counts,
  unless it's hidden.
