# soundout

A full-screen editor for stories that beginners can read. As you type, it divides each word into
letter patterns, colors it by the lesson that unlocks it, and marks it if a child couldn't yet sound
it out.

    stet build
    cp examples/story.txt tmp/story.txt
    tmp/main examples/lessons.txt tmp/story.txt

The story's file needn't exist yet. `--lesson N` opens it at another lesson, and `--words FILE` adds
the words of any text to those that may be suggested.

```
 Lesson 10 of 32  Digraph sh                     Story level 16  3 words marked
╭ story.txt (saved) ───────────────────────────╮╭ Word ────────────────────────╮
│ Sam and the Fish                             ││ c a-e k                      │
│                                              ││ 3 16  3                      │
│ Sam has a red ship. The ship is in the       ││ Needs a-e from lesson 16.    │
│ pond.                                        ││                              │
│                                              ││                              │
│ "I wish I had a fish," said Sam.             │╰──────────────────────────────╯
│                                              │╭ Practice ────────────────────╮
│ Splash! A big fish jumps up. It lands on     ││ sh ×10                       │
│ the ship, and it has a cake!                 ││ in 10 of 47 words (21%)      │
│                                              │╰──────────────────────────────╯
│ "Hush," said the fish. "This is my lunch."   │╭ Usable words ────────────────╮
│                                              ││ cash       c a sh          ┃ │
```

A marked word is in reverse video, and red if no lesson is enough for it. An underlined word
practices the newest pattern.

| Key | What it does |
|-|-|
| Ctrl-T | Chooses the last lesson taught. The list is also the key to the colors. |
| Ctrl-D | Divides the word at the cursor your own way. |
| Tab | Goes to the usable words. Enter writes one in place of the word at the cursor. |
| Ctrl-N | Goes to the next marked word. |
| Ctrl-R | Reports on every word, the hardest first. |
| Ctrl-Z, Ctrl-Y | Undoes and redoes typing. |
| Ctrl-S, Ctrl-Q | Saves now, and saves and quits. The story is also saved every second. |

A story's file is plain text. Its lesson and your divisions are kept at the end, below a line that
says `--- soundout ---`.

## The lesson file
Lessons are numbered by their order. examples/lessons.txt is a whole course.

    lesson: First letters
      patterns: s h i p m a c k e w t l
      sight: the was
    lesson: Groups
      patterns: sh a-e -le    # a group, a split pattern and an ending

    exceptions: the was       # these can't be sounded out, only learned by sight
    divide: mishap = m i s h a p
    words: hip ship cake      # these may be suggested

A word is divided by the patterns of all the lessons, so "ship" waits for `sh` here. The longest
pattern wins, and then the leftmost. But a split pattern shares its e with a listed group that
begins in its gap, so "face" is `f a-e ce` and waits for both. You can write a division that way
too, or as `f a-e c` to need just those pieces. NOTES.md has the finer rules.

Dividing by spelling has two limits:
- Where patterns overlap in any other way, the word needs only the winner. "Door" is `d oo r`, and
  passes without `or`.
- A split pattern is assumed wherever it fits. "Planet" is taken to have `a-e`, as "lately" does.

The remedy for both is to divide the word by hand, with Ctrl-D or a `divide:` line.

## What's proved
- If you've divided a word, those pieces and nothing else decide its lesson.
- Any other word passes exactly when it's been learned by sight, or it isn't an exception and each of
  its pieces has been taught.
- In a word that nobody has divided by hand, every letter is in a piece, and a listed group gives way
  only to a piece at least as long that takes one of its letters. So single letters alone never make
  a word with a group pass. A plain group is found wherever its letters are, and a split pattern
  wherever one consonant parts them.
- If such a word is divided with a split pattern whose gap is one consonant standing alone, and that
  consonant and the pattern's closing letters spell a listed group, the word is marked until both
  are taught, unless it's known by sight. That `a-e` is the winner in "face" is only tested.
- Each word that's found in the story is judged. None is marked at the story's level or later, and
  at least one is at each lesson before it.
- Each word in the list that suggestions are picked from passes at the chosen lesson.
- The marks, the level and that list always match the text, lesson and divisions that will be saved.

## What's only tested
Finding the words in a text, reading the lesson file and a typed division, finding endings, which
letters count as a split pattern's consonant, choosing between overlapping patterns of one length,
that no other pieces share a letter, counting practice, that no usable word is left out of the
suggestions, the keys and the screen, and saving. The tests of saving include kills, power cuts, a
full disk and two editors on one file. Two others check stories and words against plain models on
generated courses, and another edits a story of 100,000 words, where a key takes about 50 ms.
