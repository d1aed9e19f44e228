"""Types into real programs through slowterm, and looks at the screen."""

import re

from tmux import TmuxTest


class SlowtermTest(TmuxTest):
    def setUp(self):
        super().setUp()
        self.start("shell", 60, 10, "dist/slowterm 1000 env 'PS1=$ ' TMOUT=60 bash --norc")
        self.expect("$")

    def screen(self):
        """Returns the screen's text, with underlined letters in capitals."""
        styled = self.tmux("capture-pane", "-t", "shell:", "-p", "-e")
        marked = re.sub("\x1b\\[4m([^\x1b]*)", lambda match: match[1].upper(), styled)
        return re.sub("\x1b\\[[0-9;]*m", "", marked).rstrip()

    def press(self, *keys):
        self.tmux("send-keys", "-t", "shell:", *keys)

    def expect(self, screen):
        self.wait_for(self.screen, screen)

    def test_edits_are_shown_and_then_confirmed(self):
        self.press("e")
        self.expect("$ e")
        self.press("cho hllox", "BSpace", "Left", "Left", "Left", "é")
        self.expect("$ eCHO HÉLLO")
        self.press("Enter")
        self.expect("$ echo héllo\nhéllo\n$")

    def test_text_is_taken_back_and_brought_back(self):
        self.press("h")
        self.expect("$ h")
        self.press("ello", "C-u", "echo ", "C-y")
        self.expect("$ ECHO HELLO")
        self.expect("$ echo hello")

    def test_a_password_is_never_written(self):
        self.tmux("pipe-pane", "-t", "shell:", f"cat > {self.folder}/written")
        self.press("r")
        self.expect("$ r")
        self.press("ead -sp key:", "Enter")
        self.expect("$ read -sp key:\nkey:")
        self.press("zzz", "Enter")
        self.expect("$ read -sp key:\nkey:$")
        with open(f"{self.folder}/written") as file:
            written = file.read()
        self.assertIn("key:", written)
        self.assertNotIn("z", written)

    def test_a_wrong_guess_is_withdrawn(self):
        self.press("read -p '>'", "Enter")
        self.expect("$ read -p '>'\n>")
        self.press("x")
        self.expect("$ read -p '>'\n>x")

        # With no line editor, the arrow key is echoed as text.
        self.press("Left", "b")
        self.expect("$ read -p '>'\n>Bx")
        self.expect("$ read -p '>'\n>x^[[Db")
