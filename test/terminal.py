"""Runs the built program, $PROGRAM, on a pseudo-terminal, for the scripts beside this file."""
import fcntl
import os
import pty
import re
import select
import struct
import subprocess
import termios
import time

ESCAPE, UP, DOWN, END = "\x1b", "\x1b[A", "\x1b[B", "\x1b[F"
CONTROL = re.compile(r"\x1b\[([0-9;?<>]*)([A-Za-z])")


class Terminal:
    def __init__(self, *arguments, columns=80, rows=24):
        self.size = columns, rows
        self.output = b""
        self.keyboard, terminal = pty.openpty()
        fcntl.ioctl(terminal, termios.TIOCSWINSZ, struct.pack("4H", rows, columns, 0, 0))
        command = [os.environ["PROGRAM"], *arguments]
        # As in a real window, the program gets SIGHUP when its terminal is closed.
        self.program = subprocess.Popen(
            command,
            stdin=terminal,
            stdout=terminal,
            start_new_session=True,
            preexec_fn=lambda: fcntl.ioctl(0, termios.TIOCSCTTY, 0),
        )
        os.close(terminal)

    def screen(self):
        """Replays the cursor moves, erasures and text. Every character counts as one column."""
        columns, rows = self.size
        cells, row, column = [[" "] * columns for _ in range(rows)], 0, 0
        parts = CONTROL.split(self.output.decode(errors="replace")) + ["", ""]
        for text, numbers, command in zip(parts[0::3], parts[1::3], parts[2::3]):
            for char in text:
                cells[row][min(column, columns - 1)] = char
                column += 1
            if command == "H":
                row, column = (int(number) - 1 for number in (numbers or "1;1").split(";"))
            elif command == "K":
                start = 0 if numbers == "2" else column
                cells[row][start:] = [" "] * (columns - start)
        return "\n".join("".join(line) for line in cells)

    def press(self, keys, expected, seconds=30):
        """Types the keys, and waits for the screen to show the text."""
        os.write(self.keyboard, keys.encode())
        deadline = time.monotonic() + seconds
        while expected not in self.screen():
            if not select.select([self.keyboard], [], [], max(deadline - time.monotonic(), 0))[0]:
                self.program.kill()
                raise AssertionError(f"it didn't show {expected!r}, but\n{self.screen()}")
            self.output += os.read(self.keyboard, 1 << 16)

    def wait_for_exit(self):
        try:
            while os.read(self.keyboard, 1 << 16):
                pass
        except OSError:
            pass  # On Linux, this is how a read says that the program has closed the terminal.
        return self.program.wait()

    def quit(self, keys="q"):
        os.write(self.keyboard, keys.encode())
        assert self.wait_for_exit() == 0

    def terminate(self):
        self.program.terminate()
        return self.wait_for_exit()

    def close_window(self):
        os.close(self.keyboard)
        return self.program.wait(timeout=30)
