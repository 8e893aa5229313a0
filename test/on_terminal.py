"""Runs the built program on a terminal of its own, for the scripts beside this file."""
import fcntl
import os
import pty
import struct
import subprocess
import termios


def run(keys, *options, quit_at=None):
    """Types the keys once the screen is up, and returns all that was drawn. With `quit_at`, it
    types q once that has been drawn."""
    keyboard, terminal = pty.openpty()
    fcntl.ioctl(terminal, termios.TIOCSWINSZ, struct.pack("4H", 50, 160, 0, 0))
    command = [os.environ["PROGRAM"], "plans", "--date", "2027-01-08", *options]
    program = subprocess.Popen(command, stdin=terminal, stdout=terminal)
    os.close(terminal)
    drawn = b""
    while b"quit" not in drawn:
        drawn += os.read(keyboard, 65536)
    os.write(keyboard, keys)
    if quit_at:
        while quit_at not in drawn:
            drawn += os.read(keyboard, 65536)
        os.write(keyboard, b"q")
    try:
        while chunk := os.read(keyboard, 65536):
            drawn += chunk
    except OSError:
        pass  # This is how Linux says that the program has closed the terminal.
    assert program.wait() == 0
    return drawn.decode()
