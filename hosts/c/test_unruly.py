"""Checks that settled guesses leave no trace in a terminal that someone else wrote."""

import os
import re
import subprocess

from tmux import TmuxTest

SESSIONS = int(os.environ.get("SESSIONS", 60))
COLUMNS, ROWS = 24, 6


def styled_cells(capture):
    """Gives each cell its own style, since tmux can print the same cells in several ways."""
    rows, attributes, foreground, background, shift = [[]], set(), "", "", ""
    for codes, character in re.findall("\x1b\\[([0-9;:]*)m|(.)", capture, re.DOTALL):
        if character == "\n":
            # tmux prints an erased cell at a row's end only if it was once written, whatever its
            # background. The tests against src/emulator.tests compare those cells.
            while rows[-1][-1:] in ([" "], [" /44"], [" /48;2;1;2;3"]):
                rows[-1].pop()
            rows.append([])
        elif character in ("\x0e", "\x0f"):
            shift = "shifted" if character == "\x0e" else ""
        elif character:
            parts = [character, *sorted(attributes), foreground, background, shift]
            rows[-1].append("/".join(filter(None, parts)))
        elif re.match(r"[39]\d", codes):
            foreground = "" if codes == "39" else codes
        elif re.match(r"(4|10)\d", codes):
            background = "" if codes == "49" else codes
        else:
            for code in codes.split(";"):
                attributes = set() if code == "0" else attributes | {code}
    return ["|".join(row) for row in rows]


class UnrulyTest(TmuxTest):
    maxDiff = None

    def screen_after(self, file):
        """Returns the styled rows, with their scrollback, and then the cursor."""
        command = rf"stty raw -echo; cat {file}; printf '\033]2;done\a'; sleep 60"
        self.start("replay", COLUMNS, ROWS, command)
        self.wait_for(lambda: self.tmux("display", "-t", "replay:", "-p", "#{pane_title}"), "done\n")
        rows = self.tmux("capture-pane", "-t", "replay:", "-p", "-e", "-N", "-S", "-")
        cursor = self.tmux("display", "-t", "replay:", "-p", "#{cursor_x} #{cursor_y}")
        self.tmux("kill-session", "-t", "replay")
        return styled_cells(rows) + [cursor]

    def compare(self, sessions, rounds):
        """Returns how many keys were guessed."""
        server, library = f"{self.folder}/server", f"{self.folder}/library"
        guessed = 0
        for seed in range(1, sessions + 1):
            command = ["dist/unruly", *map(str, [seed, rounds, COLUMNS, ROWS]), server, library]
            guessed += int(subprocess.check_output(command))
            with self.subTest(seed=seed):
                self.assertEqual(self.screen_after(library), self.screen_after(server))
        return guessed

    def test_guesses_leave_no_trace(self):
        self.assertGreater(self.compare(SESSIONS, rounds=300), 20 * SESSIONS)

    def test_guesses_leave_no_trace_for_later_output_to_erase(self):
        self.assertGreater(self.compare(5 * SESSIONS, rounds=4), 5 * SESSIONS)
