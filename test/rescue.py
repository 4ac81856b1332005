#!/usr/bin/env python3
"""Checks the rescue copies that the built program, $PROGRAM, makes on a real terminal."""
import fcntl
import os
import pathlib
import pty
import select
import struct
import subprocess
import termios
import time

STORY = pathlib.Path("story.txt")
TEXT = "Sam sat.\n" * 50_000


def wait_for(keyboard, text):
    output = b""
    while text not in output:
        assert select.select([keyboard], [], [], 60)[0], f"it didn't show {text}"
        output += os.read(keyboard, 1 << 16)


def start(home):
    home.mkdir()
    STORY.write_text(TEXT)
    keyboard, terminal = pty.openpty()
    fcntl.ioctl(terminal, termios.TIOCSWINSZ, struct.pack("4H", 24, 80, 0, 0))
    program = subprocess.Popen(
        [os.environ["PROGRAM"], "lessons.txt", STORY],
        stdin=terminal,
        stdout=terminal,
        stderr=terminal,
        env={"HOME": home, "TERM": "xterm"},
        # As its controlling terminal, this sends SIGHUP when it's closed.
        start_new_session=True,
        preexec_fn=lambda: fcntl.ioctl(0, termios.TIOCSCTTY, 0),
    )
    return program, keyboard, terminal


def check_rescue(name, before_closing):
    """Adds to a story that another program has changed, and closes the terminal."""
    home = pathlib.Path(name).absolute()
    program, keyboard, terminal = start(home)
    try:
        wait_for(keyboard, b"quit")
        STORY.write_text("theirs")
        os.write(keyboard, b"z")
        wait_for(keyboard, b"changed")
        before_closing(program, terminal)
        os.close(terminal)
        os.close(keyboard)
        exit_code = program.wait(60)
    finally:
        program.kill()

    assert exit_code == 1, f"{name}: it exited with {exit_code}"
    assert STORY.read_text() == "theirs"
    (copy,) = (home / ".local/state/soundout").iterdir()
    assert copy.read_text() == f"z{TEXT}\n--- soundout ---\nlesson: 1\n"
    assert copy.stat().st_mode & 0o777 == 0o600


def check_replacing():
    """Replaces a large file that isn't text."""
    home = pathlib.Path("replaced").absolute()
    theirs = bytes(range(256)) * 200_000
    program, keyboard, terminal = start(home)
    try:
        wait_for(keyboard, b"quit")
        STORY.write_bytes(theirs)
        os.write(keyboard, b"z\x13")
        wait_for(keyboard, b"Replace")
        os.write(keyboard, b"\t\r")
        wait_for(keyboard, b"version")
        os.write(keyboard, b"\x11")
        wait_for(keyboard, b"\x1b[?1049l")
        assert program.wait(60) == 0
    finally:
        program.kill()

    assert STORY.read_text() == f"z{TEXT}\n--- soundout ---\nlesson: 1\n"
    (copy,) = (home / ".local/state/soundout").iterdir()
    assert copy.read_bytes() == theirs
    assert copy.stat().st_mode & 0o777 == 0o600


def stop_while_frozen(program, terminal):
    """The terminal takes no output, as over a dead connection, for long after a SIGTERM."""
    termios.tcflow(terminal, termios.TCOOFF)
    program.terminate()
    time.sleep(7)


pathlib.Path("lessons.txt").write_text("lesson:\npatterns: s a m t\n")
check_rescue("closed", lambda program, terminal: None)
check_rescue("frozen", stop_while_frozen)
check_replacing()
