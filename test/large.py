#!/usr/bin/env python3
"""Edits very large stories with the built program, $PROGRAM, and checks what it shows and saves."""
import itertools
import os
import time

from terminal import CTRL_O, CTRL_R, ENTER, Editor

LETTERS = "abcdefghijklmnopqrstuvwxyz"
GROUPS = [a + b for a in "bcdfg" for b in LETTERS] + ["a-e", "sh"]
SUFFIXES = ["+s", "+es", "+ed", "+ing", "+'s"]
WORDS = ["".join(word) for word in itertools.islice(itertools.product(LETTERS, repeat=4), 100_000)]


def edit(name, story, allowed=()):
    """The last of `allowed` is the story's first word, and is left for Ctrl-O to allow."""
    with open("story.txt", "w") as file:
        file.write(story)
        if allowed:
            file.write(f"\n--- soundout ---\nallow: {' '.join(allowed[:-1])}\n")
    started = time.monotonic()
    with Editor("lessons.txt", "story.txt", "--words", "words.txt") as editor:
        editor.wait_for(b"quit")
        opened = time.monotonic()
        if allowed:
            editor.press(CTRL_O, b"Allowed")
            print(f"{name}: {time.monotonic() - opened:.2f} s to allow a word")
        ready = time.monotonic()

        # Type a word that needs the last lesson, and find it in the report.
        editor.press(b"ship " + CTRL_R, b"Practice at lesson")
        key_time = (time.monotonic() - ready) / 6
        os.write(editor.keyboard, ENTER)
        editor.quit()

    settings = "lesson: 1\n" + "".join(f"allow: {word}\n" for word in allowed)
    with open("story.txt") as file:
        assert file.read() == f"ship {story}\n--- soundout ---\n{settings}"
    print(f"{name}: {opened - started:.2f} s to open, {key_time * 1000:.0f} ms for a key")


with open("lessons.txt", "w") as file:
    file.write(f"lesson:\npatterns: {' '.join(LETTERS)}\n")
    file.writelines(f"lesson:\npatterns: {group}\n" for group in GROUPS + SUFFIXES)
    file.write(f"exceptions: {' '.join(word + 'o' for word in WORDS[::20])}\n")
with open("words.txt", "w") as file:
    file.write("\n".join(WORDS))

book = [WORDS[index * 7919 % 5000 * 20] for index in range(100_000)]
edit("a page", " ".join(book[:300]))
edit("100,000 words", "\n".join(" ".join(book[at : at + 50]) for at in range(0, len(book), 50)))
edit("100,000 words on one line", " ".join(book))
edit("a word of 100,000 letters", "cake" * 25_000)
edit("100,000 words with two suffixes each", " ".join(word + "ings" for word in book))
edit("100,000 contractions", " ".join(word + "on't" for word in book))
edit("100,000 words whose y has become i", " ".join(word + "acies" for word in book))
edit("a word with 2,000 suffixes", "jump" + "ing" * 2_000)
edit("100,000 words, all allowed", " ".join(WORDS), WORDS[::-1])
edit("an allowed word of 100,000 letters", "cake" * 25_000, ["cake" * 25_000])
