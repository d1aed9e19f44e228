"""Types into a real tmux and a real vim through slowterm."""

import pathlib
import re
import shlex
import shutil
import unittest

from tmux import TmuxTest

LOG = "'for n in $(seq 200); do echo log $n; sleep 0.3; done'"


class FullScreenTest(TmuxTest):
    def connect(self, command):
        self.log = pathlib.Path(self.folder, "written")
        self.log.touch()
        self.start("client", 60, 8, f"read _; dist/slowterm 80 {command}")
        self.tmux("pipe-pane", "-t", "client:", f"cat > {self.log}")
        self.press("Enter")

    def press(self, *keys):
        self.tmux("send-keys", "-t", "client:", *keys)

    def written(self):
        return self.log.read_text(encoding="utf-8", errors="replace")

    def wait_until_written(self, pattern):
        self.wait_for(lambda: bool(re.search(pattern, self.written())) or self.written(), True)

    def expect_guess(self, text):
        self.wait_until_written(f"\x1b\\[0;4m{text}")

    def screen(self):
        return self.tmux("capture-pane", "-t", "client:", "-p", "-e")


class RemoteTmuxTest(FullScreenTest):
    def work_in(self, *commands):
        """Types commands until the pane has scrolled, and then a password."""
        remote = ["-S", f"{self.folder}/remote"]  # The last socket that's named is the one used.
        self.tmux(*remote, "new-session", "-d", r"env 'PS1=\#> ' TMOUT=60 bash --norc")
        self.addCleanup(self.tmux, *remote, "kill-server")
        for command in ["set status-interval 1", "set status-right %S", *commands]:
            self.tmux(*remote, *shlex.split(command))
        self.connect(f"env -u TMUX TERM=xterm-256color tmux -u {' '.join(remote)} attach")

        for number, letter in enumerate("àáâãäåæç", start=1):
            self.wait_until_written(f"{number}> ")
            self.press(letter)
            self.wait_until_written(letter)
            self.press(f"q{number} 2>&-", "Enter")
            self.expect_guess(f"q{number}")

        self.wait_until_written("9> ")
        self.press("è")
        self.wait_until_written("è")
        self.press("w", "C-u", "x=", "C-y", "C-y", " ")
        self.expect_guess("x=èwèw")
        self.press("read -sp K'ey:'", "Enter")
        self.wait_until_written("Key:")
        self.press("zzz", "C-u", "zzz", "Enter")
        self.wait_until_written("10> ")
        self.press("é")
        self.wait_until_written("é")
        self.press("C-y", " 2>&-", "Enter")
        self.wait_until_written("11> ")
        self.assertNotIn("z", self.written())
        self.assertNotIn("\x1b[4m", self.screen())

    def test_one_pane(self):
        self.work_in()

    def test_stacked_panes(self):
        self.work_in(f"split-window -d {LOG}")

    def test_left_pane(self):
        self.work_in(f"split-window -dh {LOG}")

    def test_right_pane(self):
        self.work_in(f"split-window -dhb {LOG}")

    def test_synchronized_updates(self):
        self.work_in("set -as terminal-features ,*:sync", f"split-window -dh {LOG}")
        self.assertIn("\x1bP=1s", self.written())

    def test_side_margins(self):
        # The local tmux doesn't obey them, so this only checks what's written.
        self.work_in("set -as terminal-features ,*:margins", f"split-window -dhb {LOG}")
        self.assertRegex(self.written(), "\x1b\\[[0-9]+;60s")


@unittest.skipUnless(shutil.which("vim"), "needs vim")
class VimTest(FullScreenTest):
    def expect_line(self, row, text):
        self.wait_for(lambda: self.screen().split("\n")[row], text)

    def insert_with(self, setting):
        self.connect(f"env TERM=xterm-256color vim --clean -n -c 'set shortmess+=I {setting}'")
        self.wait_until_written("~")
        self.press("o")
        self.wait_for(lambda: "INSERT" in self.screen(), True)
        for row, letter in enumerate("àá", start=1):
            self.expect_line(row, "")
            self.press(letter)
            self.expect_line(row, letter)
            self.press(f"b c{row}x", "BSpace")
            self.expect_guess(f"b c{row}")
            self.expect_line(row, f"{letter}b c{row}")
            self.press("Left", "Left", "Left", f"d{row}")
            self.expect_guess(f"d{row}")
            self.expect_line(row, f"{letter}bd{row} c{row}")
            self.press("Right", "Right", "Right", "Enter")

    def test_with_its_ruler(self):
        self.insert_with("ruler")

    def test_without_its_ruler(self):
        self.insert_with("noruler")
