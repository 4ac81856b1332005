#!/usr/bin/env python3
"""Checks the rescue copies that the built program, $PROGRAM, makes on a real terminal."""
import pathlib
import termios
import time

from terminal import CTRL_S, ENTER, TAB, Editor

STORY = pathlib.Path("story.txt")
TEXT = "Sam sat.\n" * 50_000


def start(home):
    home.mkdir()
    STORY.write_text(TEXT)
    return Editor("lessons.txt", STORY, env={"HOME": home, "TERM": "xterm"})


def check_rescue(name, before_closing):
    """Adds to a story that another program has changed, and closes the terminal."""
    home = pathlib.Path(name).absolute()
    with start(home) as editor:
        editor.wait_for(b"quit")
        STORY.write_text("theirs")
        editor.press(b"z", b"changed")
        before_closing(editor)
        exit_code = editor.close_terminal()

    assert exit_code == 1, f"{name}: it exited with {exit_code}"
    assert STORY.read_text() == "theirs"
    (copy,) = (home / ".local/state/soundout").iterdir()
    assert copy.read_text() == f"z{TEXT}\n--- soundout ---\nlesson: 1\n"
    assert copy.stat().st_mode & 0o777 == 0o600


def check_replacing():
    """Replaces a large file that isn't text."""
    home = pathlib.Path("replaced").absolute()
    theirs = bytes(range(256)) * 200_000
    with start(home) as editor:
        editor.wait_for(b"quit")
        STORY.write_bytes(theirs)
        editor.press(b"z" + CTRL_S, b"Replace")
        editor.press(TAB + ENTER, b"version")
        editor.quit()

    assert STORY.read_text() == f"z{TEXT}\n--- soundout ---\nlesson: 1\n"
    (copy,) = (home / ".local/state/soundout").iterdir()
    assert copy.read_bytes() == theirs
    assert copy.stat().st_mode & 0o777 == 0o600


def stop_while_frozen(editor):
    """The terminal takes no output, as over a dead connection, for long after a SIGTERM."""
    termios.tcflow(editor.terminal, termios.TCOOFF)
    editor.program.terminate()
    time.sleep(7)


pathlib.Path("lessons.txt").write_text("lesson:\npatterns: s a m t\n")
check_rescue("closed", lambda editor: None)
check_rescue("frozen", stop_while_frozen)
check_replacing()
