# soundout

Soundout is a full-screen editor for authors who write stories for beginning readers. You give it a
course of phonics lessons, and say which lesson the child has reached. As you type, it divides each
word into letter patterns, colors it by the lesson that unlocks it, and marks it if the child
couldn't yet sound it out. It also suggests words that you can use, and counts how often the story
practices the newest patterns.

## Writing a story
Run these commands from this folder. They build the editor, and open a copy of the sample story with
the sample course.

    stet build
    cp examples/story.txt tmp/story.txt
    tmp/main examples/lessons.txt tmp/story.txt

The story is for lesson 10, and three of its words are marked. Press Ctrl-N to go to the first,
"cake". The top of the screen then looks like this:

```
 Lesson 10 of 32  Digraph sh                     Story level 16  3 words marked
╭ story.txt (saved) ───────────────────────────╮╭ Word ────────────────────────╮
│ Sam and the Fish                             ││ c a-e k                      │
│                                              ││ 3 16  3                      │
│ Sam has a red ship. The ship is in the       ││ Needs a-e from lesson 16.    │
│ pond.                                        ││                              │
│                                              ││                              │
│ "I wish I had a fish," said Sam.             │╰──────────────────────────────╯
│                                              │╭ Practice ────────────────────╮
│ Splash! A big fish jumps up. It lands on     ││ sh ×10                       │
│ the ship, and it has a cake!                 ││ in 10 of 47 words (21%)      │
│                                              │╰──────────────────────────────╯
│ "Hush," said the fish. "This is my lunch."   │╭ Usable words ────────────────╮
│                                              ││ cash       c a sh          ┃ │
```

A marked word is in reverse video, and red if no lesson is enough for it. An underlined word
practices the newest pattern. The story's level is the latest lesson that any of its words needs.
Press Tab and then Enter to put a usable word in place of "cake", and Ctrl-Q to save and quit.

| Key | What it does |
|-|-|
| Ctrl-T | Chooses the last lesson taught. The list is also the key to the colors. |
| Ctrl-D | Divides the word at the cursor your own way, as in `c a-e k` or `bus +es`. |
| Ctrl-O | Allows the word at the cursor in this story, or takes that back. |
| Tab | Goes to the usable words. Enter writes one in place of the word at the cursor. |
| Ctrl-N | Goes to the next marked word. |
| Ctrl-R | Reports on every word, the hardest first, with the selected word's whole reason below. |
| Ctrl-Z, Ctrl-Y | Undoes and redoes typing. |
| Ctrl-S, Ctrl-Q | Saves now, and saves and quits. The story is also saved every second. |

To start a new story, name a file that doesn't exist yet. A story's file is plain text. Its lesson,
your divisions and the words that you've allowed are kept at the end, below a line that says
`--- soundout ---`.

The option `--lesson N` opens a story at another lesson, and `--words FILE` adds the words of any
text to those that may be suggested. If that text writes a word in several ways, the one with the
fewest capitals is suggested. So a word that's seen only with a capital keeps it, whether it's a
name or just began a sentence. A word from the lesson file stays as it's written there.

## Allowing a word
If a child is shown a word, such as a name, before reading the story, press Ctrl-O on it. It then
needs lesson 1 wherever this story uses it, as if it were known by sight. So "Phoebe's" needs only
`+'s`, and "Phoebe" is practice only once the child can sound it out. It's suggested only if the
lesson file or `--words` has it.

It's saved on a line such as `allow: phoebe`, which stays if you delete the word from the text. A
line that you write yourself may list several, as in `allow: Phoebe Rover`.

Your own division still wins. If you've divided the word too, it needs just what those parts need,
until you clear the division with Ctrl-D.

## Getting a story back
If the story can't be saved, as when another program has changed its file, the editor says "not
saved". If the editing ends like that, even because you close the terminal, the editor keeps a
rescue copy, prints the story and exits with 1. Whenever you open a story, it says how many copies
there are, and where.

If another program has changed the file, nothing is saved over it, but Ctrl-S offers to replace it
with your story. That first keeps what the file holds, byte for byte, as a rescue copy, and says
where. If the copy can't be made, nothing is replaced, and the editor says why.

The copies are in `soundout` under XDG_STATE_HOME if that's set, and else in
`~/.local/state/soundout`. Each has a number and the name of the story's file, and only you can read
it. A copy of your story opens like any other, with all its settings. To get one back, look at it,
and move it to where you want it:

    ls -lt ~/.local/state/soundout    # the newest first
    tmp/main examples/lessons.txt ~/.local/state/soundout/1-story.txt
    mv -i ~/.local/state/soundout/1-story.txt tmp/rescued.txt

The editor never replaces one copy with another, or removes one, so the notice stays until you've
moved or removed them all.

**A kill (`kill -9`) or a power cut still loses what you typed while the story was "not saved",**
since the copy is made only when the editing ends.

## The lesson file
Lessons are numbered by their order. examples/lessons.txt is a whole course.

    lesson: First letters
      patterns: s h i p m a c k e w t l
      sight: the was
    lesson: Groups
      patterns: sh a-e -le    # a group, a split pattern and an ending
    lesson: Suffixes
      patterns: +s +es +ed +ing +'s

    exceptions: the was       # these can't be sounded out, only learned by sight
    divide: mishap = m i s h a p    # the usual rule would find sh in it
    words: hip ship cake      # these may be suggested

A sight word passes from its lesson, or from an earlier one if it can be sounded out by then. A word
is practice only once the child can sound it out.

A word is divided by the patterns of all the lessons, so "ship" waits for `sh` here. The longest
pattern wins, and then the leftmost. But a split pattern shares its e with a listed group that
begins in its gap, so "face" is `f a-e ce` and waits for both. You can write a division that way
too, or as `f a-e c` to need just those pieces. NOTES.md has the finer rules.

## Suffixes
If any lesson lists a suffix, a word with it is read as its base and that suffix. The five above are
the only ones. The word needs the suffix and whatever its base would need alone, so "baking" is
`bake +ing` and waits for `a-e`, and "pulls" is held back by the exception "pull". "Hopping" also
needs `pp`, if a lesson lists that. No other group crosses the join, so "going" has no `oi`. Where a
y becomes i, the word also needs the longest listed group that ends at that i, as "fancies" does
`ci`. Once all of those pass, the word practices its suffix, its pair or group, and whatever its
base would.

A word is still judged whole if it's an exception or is divided into pieces. If it's a sight word,
it passes from the earlier lesson.

Ctrl-D and `divide:` also take one base word and one suffix, as in `divide: buses = bus +es`. They
have to spell the word, but before `+es`, `+ed` or `+ing` a final e may drop, a final consonant may
double, or a final y may become i. A division that's written so doesn't need the group at that i.

## Contractions
A contraction is a first word and a short form (n't, 'll, 're, 've, 'd or 'm), where the lesson file
has that first word as a sight word or an exception. It needs whatever its first word needs alone in
this story, and the pieces of its short form, which is divided alone. So "we'll" needs "we", `'` and
`ll`, and "doesn't" is held back by the exception "does". Once all of those pass, it practices those
pieces and whatever its first word would. That holds even in a course with no suffix.

Ctrl-D and `divide:` write it as `we +'ll`. As with a suffix, it's judged whole if it's an exception
or is divided into pieces, and if it's a sight word, it passes from the earlier lesson. Any other
word with a short form, like "can't", is judged whole.

## Limits
Spelling can't always tell the base. "Morning" is read as `morn +ing`, and "inviting" as
`invit +ing`, which passes without `i-e`. No e comes back after g, so "nudged" is `nudg +ed`, and
passes before `dge`. A false suffix also counts as practice, so "atlas" practices `+s`. There are
three remedies:
- List the base in the lesson file, as in `words: invite`. That settles it where the spelling allows
  two, by the rules in NOTES.md. `--words` plays no part.
- Give the base by hand, with Ctrl-D or a `divide:` line, as in `invite +ing`.
- If the word has no suffix, divide it into pieces, as in `m or n i ng`.

Dividing into patterns has two limits:
- Where patterns overlap in any other way than in "face", the word needs only the winner. "Door" is
  `d oo r`, and passes without `or`. In "spaceship" and "nicely" `ce` wins, so they pass without
  `a-e` and `i-e`.
- A split pattern is assumed wherever it fits. "Planet" is taken to have `a-e`, as "lately" does.

The remedy for both is to divide the word by hand, with Ctrl-D or a `divide:` line.

Some other words can pass too soon:
- An exception doesn't carry into a compound or a double contraction. So "football" and "doesn't've"
  can pass, though "ball" and "does" never do.
- An abbreviation such as "Mr" passes on its letters.
- Symbols such as & and $ are punctuation, so they're never marked.

You can list such a word, though not a symbol, under `exceptions:`.

Saving has these limits:
- `--lesson` isn't only a preview, since that lesson is saved with the next change.
- The line above a story's settings has to be exactly `--- soundout ---`. With even a space after
  it, that line and the settings become part of the text, and the story opens at lesson 1.
- A save breaks a hard link, so the file's other name keeps the old story.
- The editor looks for another program's change to the story's file just before each save. A change
  that's made during the save itself can be lost.
- The opening notice counts a copy of another program's version as "unsaved work".

There are three more:
- The editor is for English. It doesn't know other languages' capitals, so it takes "ΤΟΥΣ" and
  "τους" for different words, and the Turkish "Ilık" for "ilık".
- The report cuts off a reason that's too long for it, which at 80×24 takes some 600 characters. On
  a very short screen, it has no room for the reason below the table.
- In a story of 100,000 words, a key takes a tenth or a fifth of a second, or up to a second if
  they're all different and allowed. The time for one word grows with the square of the number of
  its suffixes.

## What's proved
These rules hold for any course and story. They don't say that the program never panics or hangs,
and they stop where the next section, on what's only tested, begins.

A word *passes* if it isn't marked. It's *judged whole* if it's read as pieces, such as `sh i p`,
and not as a base and a suffix, or as a contraction.

**Which words pass**
- If you've divided a word, those parts and nothing else decide its lesson, even if it's allowed.
- Any other word that you've allowed passes at every lesson. Below, it counts as known by sight.
- Any other word that's judged whole passes exactly when it's known by sight, or it isn't an
  exception and each of its pieces has been taught. A pattern or a sight word counts from the first
  lesson that lists it.
- Unless it's known by sight, a word that's read as a base and a suffix passes exactly when its base
  would alone, and its suffix and any group at the join have been taught. That's a listed pair (the
  `pp` of "hopping") or, unless the word is divided by hand, the longest listed group that ends at
  an i that was a y (the `ci` of "fancies").
- Unless it's known by sight, divided by hand or an exception, a contraction passes exactly when its
  first word would alone, and the pieces of its short form have been taught. No other word is read
  as one, unless someone has divided it so.
- A suffix is found only if a lesson lists it. So with a course that lists none, each word that
  nobody has divided is judged whole, unless it's a contraction.
- Whoever divided a word, its pieces spell it, or its base and what's joined to that do. Each piece
  is really in the word, no letter is left out, and two share letters only as `a-e` and `ce` do. A
  written division that's accepted has the parts that were written, and is the one that's kept for
  its word.
- Each word that's found in the story is judged. None is marked at the story's level or later, and
  at least one is at each lesson before it. The count of marked words is 0 exactly from that level
  on.

**A word or a base that's judged whole, and that nobody has divided by hand**
- A pattern is found exactly where NOTES.md's rules for endings and gaps put it.
- Each piece is a listed pattern or a single letter. So unless it's an exception, the word passes
  once its letters and the listed patterns in it have been taught.
- A listed pattern gives way only to an overlapping piece that ranks at least as high, by length and
  then by the order in NOTES.md. So single letters alone never make a word with a group pass, unless
  it's known by sight. With a suffix or in a contraction, this covers only the base's own groups.
- A word like "face" is marked until both its split pattern (`a-e`) and its group (`ce`) are taught,
  unless it's known by sight. That's any word divided with a split pattern, where a lone consonant
  in the gap and the closing letters spell a listed group. If the group ranks higher, as in
  "nicely", the split pattern isn't kept.

**Allowing**
- Allowing a word, or taking that back, changes whether that one word is allowed. It leaves the rest
  of the story, its settings and the course alone.
- It never changes a word's pieces or its base, or the lesson of another word that's judged whole.
- Allowing a word and then taking that back leaves each mark, the level and each word's practice as
  they were.

**Practice and suggestions**
- A word that's judged whole practices its pieces exactly when all have been taught. But an
  exception never does, unless you've divided it.
- A word with a suffix is practice exactly when its base passes, and its suffix and any group at the
  join have been taught. It practices those two, and whatever its base would alone.
- A contraction is practice exactly when its first word passes, and its short form's pieces have
  been taught. It practices those, and whatever its first word would alone.
- The practice counts and the underlines follow these three rules, so a marked word is never
  practice.
- The newest patterns are those of the last lesson so far that has any.
- Each suggested word passes. That a capital doesn't change it is checked on every use.
- Each word that was collected from the lesson file or `--words` is suggested if it passes, unless
  it's the word at the cursor or the list is full.
- The marks, the level and the usable words always match the text, lesson, divisions and allowed
  words that will be saved. That text is the one in the editor, and changing one of the four leaves
  the others alone.

**Saving**
- Only a save or a rescue writes to a file. If a save finds text there that this editor didn't last
  read or write, it writes nothing, unless you've pressed the button to replace it, and those very
  bytes have been written to a rescue copy.
- A save counts only if the write has succeeded, or the file has just been read and still has the
  story that was saved.
- When the editing ends, a save is tried, unless the editor takes the story to be untouched.
- If that last save fails, and only then, your story's rescue is tried, and after that it's printed.
  The program doesn't then ask for a signal's exit code, which would hide the failure.
- That rescue writes just what a save would have. Any rescue gives up only if it has no folder, or
  making the folder or writing the copy fails, and never because a name is taken.
- A rescue only makes private folders and writes under a name that's free. So it never changes or
  removes your story's file or an earlier copy.

## What's only tested
**Which words pass**
- Tests check that the words of a text are found and their case is ignored, and that the rules for
  one word are given each word of your story or word list, with your divisions and allowed words.
- They check reading the lesson file and a pattern's name, which letters beyond a to z are
  consonants, and that a good written division is accepted.
- They check which words have a suffix, which base is chosen, and what each reason says.

**Suggestions and the screen**
- Tests check that only words from the lesson file or `--words` are suggested, and that the list has
  room for 50. They also check the order and the capitals of the suggestions, and that writing one
  doesn't join it to its neighbor.
- They check the keys, finding the word at the cursor, the colors, the report, and that each mark,
  underline and count is drawn in its place.

**Saving**
- Tests check that the story which is opened is the one in its file, and that what's written has all
  of your text and settings and reads back the same.
- They check when a save happens, that a changed story is never taken for an untouched one, and that
  saving survives kills, power cuts, a full disk and two editors on one file.
- They check where a rescue copy goes, its name, the messages, the notice and the exit code of 1.
  They check that the button does replace the file, and that printing a story replaces only its
  control characters.
- They check that a closed or frozen terminal, or a second signal, doesn't stop the last save or the
  rescue.

Some of the tests compare the editor with plain models. Those cover the words in every short text,
the bases of short words, the pieces of words on generated courses, what each reason names, and
whole writing sessions. Scripts in test/ run the built program on a real terminal, with stories of
up to 100,000 words. `stet prove` checks the proofs, and `stet test --scripts` runs the tests.
