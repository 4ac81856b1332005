# Reviews

## 2027-01-08, at e87afdf
**No bug found.** Lesson numbers are the sample course's.

### What I tried
All of it was on the built program, in a terminal.
- About 160 hard words: overlapping groups, each kind of suffix, contractions, accents and digits.
- Allowing twice, allowing a base, allowing and then dividing, and odd `allow:` lines.
- Stories reached through links, cut short, joined to each other, replaced while open, or holding a
  settings line in their text. Pastes of up to 3 MB, and with control characters.
- Signals while "not saved", a conflict behind each dialog, and 100 races of two editors on one
  file. The two never both reported a save.
- 6,600 random sessions with odd Unicode, on screens from 1×1 up, with resizing. None panicked or
  hung, and each file reopened and saved unchanged.
- Large input. With 338,000 words in `--words`, a key takes 0.2 s and Ctrl-O 2.3 s. In a story of
  100,000 long words on one line, a key takes 0.35 s, or 0.8 s in the report.

### For the owner to decide
I saw each of these. They follow the written rules, but could hurt a user.

1. **A group that's made when y becomes i is never needed.** "Fancies" and "policies" pass at 29,
   though `ci` comes at 32. In a course with no `-y`, they pass on single letters and `+es`. That's
   what the suffix rules ask, but rule 2 in NOTES.md excuses only a group that crosses the join, and
   this one doesn't. One of the two should give way. Needing the group would also make "parties"
   wait for `ti`, where that's listed.
2. **A wrong base lets a word through unmarked.** "Quaking", "quoting", "inviting" and "tickling"
   pass at 13, before `a-e`, `o-e`, `i-e` and `-le`. The first two do so because the u of `qu`
   counts as a vowel. "Nudged" passes at 30, before `dge`. Listing the base doesn't always help:
   with `words: bathe ache`, "bathing" is still `bath +ing` at 13, and "aches" `ach +es` at 11.
3. **The loser of an overlap isn't needed.** "Door" and "floor" pass at 24, before `or`. "Danger"
   passes at 26 and "hinge" at 29, before `ge`.
4. **An exception doesn't carry into a contraction.** "Does" never passes, but "doesn't" passes at
   23, as `d oe s n ' t`.
5. **Symbols that are read aloud aren't marked.** "Sam & Pat + Tim = $ @ %" has level 2.
6. **A kill while "not saved" loses the typing.** SIGHUP, SIGTERM and SIGQUIT each left a rescue
   copy, and SIGKILL left none.
7. **Another program's write during a save can be lost without warning.** Of 300 appends that were
   aimed within 4 ms of the key that saves, 17 were lost.
8. **Ctrl-D and then Enter makes a division your own, even if you changed nothing.** It then beats
   a sight lesson or allowing, so "the" and an allowed "Phoebe" both go from 1 to 29. The Word panel
   says why. This bears on the open question in NOTES.md.
9. **An allowed word in -ie doesn't carry over to its plural.** With "cookie" allowed, "cookies" is
   still `cooky +es`, at 29, since allowing plays no part in choosing a base.
