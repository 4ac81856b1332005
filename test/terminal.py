"""Runs the built program, $PROGRAM, on a real terminal, for the scripts beside this file."""
import fcntl
import os
import pty
import select
import struct
import subprocess
import termios

CTRL_O, CTRL_Q, CTRL_R, CTRL_S = b"\x0f", b"\x11", b"\x12", b"\x13"
ENTER, TAB = b"\r", b"\t"
LEAVES_FULL_SCREEN = b"\x1b[?1049l"


class Editor:
    """The program on a terminal of 80 columns and 24 rows. Leaving a `with` block kills it."""

    def __init__(self, *arguments, env=None):
        self.keyboard, self.terminal = pty.openpty()
        fcntl.ioctl(self.terminal, termios.TIOCSWINSZ, struct.pack("4H", 24, 80, 0, 0))
        self.program = subprocess.Popen(
            [os.environ["PROGRAM"], *arguments],
            stdin=self.terminal,
            stdout=self.terminal,
            stderr=self.terminal,
            env=env,
            # As its controlling terminal, this sends SIGHUP when it's closed.
            start_new_session=True,
            preexec_fn=lambda: fcntl.ioctl(0, termios.TIOCSCTTY, 0),
        )

    def __enter__(self):
        return self

    def __exit__(self, *_):
        self.program.kill()

    def wait_for(self, text):
        output = b""
        while text not in output:
            is_ready = select.select([self.keyboard], [], [], 60)[0]
            assert is_ready, f"it didn't show {text}, and ended with {output[-500:]}"
            output += os.read(self.keyboard, 1 << 16)

    def press(self, keys, expected):
        os.write(self.keyboard, keys)
        self.wait_for(expected)

    def quit(self):
        self.press(CTRL_Q, LEAVES_FULL_SCREEN)
        assert self.program.wait(60) == 0

    def close_terminal(self):
        """Returns the program's exit code."""
        os.close(self.terminal)
        os.close(self.keyboard)
        return self.program.wait(60)
