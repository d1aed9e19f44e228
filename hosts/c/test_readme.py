"""Runs the example in README.md with the command that's given there."""

import pathlib
import re
import subprocess
import tempfile
import unittest

PROJECT = pathlib.Path(__file__).resolve().parents[2]


class ReadmeTest(unittest.TestCase):
    def test_the_example_runs_as_shown(self):
        readme = (PROJECT / "README.md").read_text(encoding="utf-8")
        section = readme[readme.index("## Call it") :]
        source, command, expected = re.findall(r"```\w+\n(.*?)```", section, re.DOTALL)
        with tempfile.TemporaryDirectory() as folder:
            pathlib.Path(folder, "example.c").write_text(source, encoding="utf-8")
            pathlib.Path(folder, "dist").symlink_to(PROJECT / "dist")
            shown = subprocess.check_output(command, shell=True, cwd=folder, text=True, timeout=60)
        self.assertEqual(shown, expected)
