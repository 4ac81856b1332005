# Reviews

## 2027-01-08, at e87afdf
**No bug found.** Lesson numbers are the sample course's.

### What I tried
All of it was on the built program, in a terminal.
- About 160 hard words: overlapping groups, each kind of suffix, contractions, accents and digits.
- Allowing twice, allowing a base, allowing and then dividing, and odd `allow:` lines.
- Stories reached through links, cut short, joined to each other, replaced while open, or holding a
  settings line in their text. Pastes of up to 3 MB, and with control characters.
- Signals while "not saved", a conflict behind each dialog, and 100 races of two editors on one
  file. The two never both reported a save.
- 6,600 random sessions with odd Unicode, on screens from 1×1 up, with resizing. None panicked or
  hung, and each file reopened and saved unchanged.
- Large input. With 338,000 words in `--words`, a key takes 0.2 s and Ctrl-O 2.3 s. In a story of
  100,000 long words on one line, a key takes 0.35 s, or 0.8 s in the report.

### For the owner to decide
I saw each of these. They follow the written rules, but could hurt a user.

1. **A group that's made when y becomes i is never needed.** "Fancies" and "policies" pass at 29,
   though `ci` comes at 32. In a course with no `-y`, they pass on single letters and `+es`. That's
   what the suffix rules ask, but rule 2 in NOTES.md excuses only a group that crosses the join, and
   this one doesn't. One of the two should give way. Needing the group would also make "parties"
   wait for `ti`, where that's listed.
2. **A wrong base lets a word through unmarked.** "Quaking", "quoting", "inviting" and "tickling"
   pass at 13, before `a-e`, `o-e`, `i-e` and `-le`. The first two do so because the u of `qu`
   counts as a vowel. "Nudged" passes at 30, before `dge`. Listing the base doesn't always help:
   with `words: bathe ache`, "bathing" is still `bath +ing` at 13, and "aches" `ach +es` at 11.
3. **The loser of an overlap isn't needed.** "Door" and "floor" pass at 24, before `or`. "Danger"
   passes at 26 and "hinge" at 29, before `ge`.
4. **An exception doesn't carry into a contraction.** "Does" never passes, but "doesn't" passes at
   23, as `d oe s n ' t`.
5. **Symbols that are read aloud aren't marked.** "Sam & Pat + Tim = $ @ %" has level 2.
6. **A kill while "not saved" loses the typing.** SIGHUP, SIGTERM and SIGQUIT each left a rescue
   copy, and SIGKILL left none.
7. **Another program's write during a save can be lost without warning.** Of 300 appends that were
   aimed within 4 ms of the key that saves, 17 were lost.
8. **Ctrl-D and then Enter makes a division your own, even if you changed nothing.** It then beats
   a sight lesson or allowing, so "the" and an allowed "Phoebe" both go from 1 to 29. The Word panel
   says why. This bears on the open question in NOTES.md.
9. **An allowed word in -ie doesn't carry over to its plural.** With "cookie" allowed, "cookies" is
   still `cooky +es`, at 29, since allowing plays no part in choosing a base.

## 2027-01-08, again, at 6d7442e
**No bug found.** I looked where the review above didn't, and its nine gaps aren't repeated here.

### What I tried
All of it was on the built program, in a terminal.
- The editing keys, and 300 random sessions of typing, deleting, pasting and taking suggestions.
  Undoing everything gave back the first text, and redoing it gave back the last.
- Keys sent in one burst, each printable ASCII key after Tab, and typing or pasting into dialogs.
  Pastes that stall for 3 s in the middle of a character or a CRLF, or that aren't UTF-8.
- Saving during steady typing, behind the report, past a limit on file size, under a name of 255
  bytes, and in a missing folder. A hangup while the editor is stopped.
- Bad options, pipes for its input or output, and /dev/null or a folder as the story.
- Ten odd lesson files, and about 60 more hard words. Each of the 487 words on the sample course's
  `words:` and `sight:` lines needs exactly the lesson that lists it.
- Screens of 80×10 and 50×14, 16 colors, and NO_COLOR. The marks and the "Not saved" line still
  show, and none of the 32 lessons is red.
- Long use. Memory stayed at 5 MB over 48,000 keys. In a burst, a key takes 4 ms in a story of 5,000
  words, and 10 ms in one of 20,000.

### For the owner to decide
I saw each of these. They could hurt a user, but an owner could fairly accept them.

1. **Two keys of habit can replace someone else's changes, and no copy is kept.** If another program
   has changed the file, Ctrl-S opens a dialog. There Tab and Enter, which otherwise take a
   suggestion, press "Replace the file with my story".
2. **An exception doesn't carry into a compound.** "Any" and "ball" never pass, but "anything"
   passes at 13 and "football" at 24.
3. **A sight word doesn't carry into a contraction, except with 's.** "He's" passes at 9, but
   "we'll", "she'll" and "we're" wait for `-e` at 29, though "we" and "she" are known from 4.
4. **A false suffix counts as practice.** Where `+s` is the newest pattern, "cactus tennis atlas" is
   `+s` ×3, in 3 of 3 words. README.md says that a base can be wrong, but not that it adds practice.
5. **Abbreviations pass on their letters.** "OK" passes at 3, "Mr", "Mrs" and "Dr" at 4, and "TV" at
   7. The sample course lists none as an exception.
6. **At 80 columns the report can cut its reasons short, and can't scroll sideways.** With
   "grandchildren" in the story, "having" has `Needs "have" by sight f…`. A word that's allowed and
   divided has just `Allowed in this story. …`, beside lesson 23.
7. **A space after `--- soundout ---` turns the settings into text.** The story opens at lesson 1
   with nothing allowed and no warning, and a save adds a second set of settings below them.
8. **`--lesson` isn't only a preview.** Open a story for lesson 10 with `--lesson 3` and type one
   letter, and it's saved as a story for lesson 3.
9. **Not every signal saves,** though NOTES.md says that "signals save too". SIGUSR1 and SIGALRM,
   while "not saved", left no rescue copy. I took them for kills, since an author wouldn't send them.
10. **A save breaks a hard link.** The file's other name keeps the old story.
