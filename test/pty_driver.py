"""Runs the built program, PROGRAM, on a terminal of its own."""
import fcntl
import os
import pty
import re
import select
import struct
import subprocess
import termios

DOWN = "\x1b[B"
LEFT = "\x1b[D"
CLEAR = "\x15"
RELOAD = "\x12"
REDRAW = "\x0c"
TAKE_BACK = "\x14"
QUIT = "\x11"


class Program:
    def __init__(self, *arguments):
        self.terminal, child = pty.openpty()
        fcntl.ioctl(child, termios.TIOCSWINSZ, struct.pack("HHHH", 24, 80, 0, 0))
        self.process = subprocess.Popen(
            [os.environ["PROGRAM"], *arguments],
            stdin=child,
            stdout=child,
            start_new_session=True,
            preexec_fn=lambda: fcntl.ioctl(0, termios.TIOCSCTTY, 0),
            env={**os.environ, "TERM": "xterm"},
        )
        os.close(child)

    def __enter__(self):
        return self

    def __exit__(self, *_):
        self.process.kill()
        self.process.wait()

    def read(self):
        """Returns the next output, which is empty once the program has ended."""
        assert select.select([self.terminal], [], [], 30)[0], "the screen stopped changing"
        try:
            return os.read(self.terminal, 65536)
        except OSError:
            return b""

    def wait_for(self, text):
        """Spaces are ignored, since the program may move the cursor over them."""
        output = b""
        while text.replace(" ", "").encode() not in re.sub(rb"\x1b\[[0-?]*[@-~]|\s", b"", output):
            more = self.read()
            assert more, f"it ended without showing {text!r}: {output!r}"
            output += more

    def press(self, keys, expected):
        # Only the cells that change are sent, unless a redraw is asked for.
        os.write(self.terminal, (keys + REDRAW).encode())
        self.wait_for(expected)

    def quit(self):
        os.write(self.terminal, QUIT.encode())
        while self.read():
            pass
        assert self.process.wait(30) == 0
