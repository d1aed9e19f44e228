"""Runs commands in tmux, which is a real terminal that a test can type into and read."""

import os
import shutil
import subprocess
import tempfile
import time
import unittest


@unittest.skipUnless(shutil.which("tmux"), "needs tmux")
class TmuxTest(unittest.TestCase):
    def setUp(self):
        folder = tempfile.TemporaryDirectory(dir="/tmp")  # A socket's path has to be short.
        self.addCleanup(folder.cleanup)
        self.folder = folder.name
        self.tmux("new-session", "-d", "-s", "keeper", "sleep 300")
        self.addCleanup(self.tmux, "kill-server")

    def tmux(self, *arguments):
        command = ["tmux", "-u", "-f", os.devnull, "-S", f"{self.folder}/socket", *arguments]
        environment = {"PATH": os.environ["PATH"], "HOME": self.folder, "LANG": "C.UTF-8"}
        environment["HISTFILE"] = ""  # Or bash may write it while the folder is being removed.
        return subprocess.check_output(command, env=environment, encoding="utf-8", timeout=30)

    def start(self, name, columns, rows, command):
        self.tmux("new-session", "-d", "-s", name, "-x", str(columns), "-y", str(rows), command)

    def wait_for(self, look, expected):
        deadline = time.monotonic() + 20
        while (seen := look()) != expected and time.monotonic() < deadline:
            time.sleep(0.01)
        self.assertEqual(seen, expected)
