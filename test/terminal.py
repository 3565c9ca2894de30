"""Types into the built program, PROGRAM, on a terminal of its own."""
import fcntl, os, pty, re, select, struct, subprocess, termios, time


class Terminal:
    def __init__(self, folder):
        self.fd, other_end = pty.openpty()
        fcntl.ioctl(other_end, termios.TIOCSWINSZ, struct.pack("HHHH", 30, 100, 0, 0))
        self.process = subprocess.Popen(
            [os.environ["PROGRAM"], folder],
            stdin=other_end, stdout=other_end, env={**os.environ, "TERM": "xterm"},
        )
        os.close(other_end)
        self.wait_for("Callouts:")

    def read(self, deadline):
        """Returns the next output, which is empty once the program has ended."""
        if not select.select([self.fd], [], [], max(deadline - time.monotonic(), 0))[0]:
            self.process.kill()
            return b""
        try:
            return os.read(self.fd, 65536)
        except OSError:
            return b""

    def wait_for(self, text):
        deadline, output = time.monotonic() + 120, b""
        while text.encode() not in re.sub(rb"\x1b\[[0-9;?]*[A-Za-z]", b"", output):
            more = self.read(deadline)
            assert more, f"it didn't show {text!r}, but {output[-3000:]!r}"
            output += more

    def press(self, keys, until):
        # Ctrl-L redraws the whole screen, where otherwise only the changed cells are sent.
        os.write(self.fd, keys.encode() + b"\x0c")
        self.wait_for(until)

    def quit(self):
        os.write(self.fd, b"q")
        deadline = time.monotonic() + 120
        while self.read(deadline):
            pass
        assert self.process.wait() == 0
