#!/usr/bin/env python3
# Follows README.md's steps for a month in a shell, just as they're shown, and then repeats them.
import os
import subprocess
from pathlib import Path

PROJECT = Path(__file__).resolve().parent.parent


def shown_lines():
    """Returns the commands and the ledger's lines that the section shows."""
    section = (PROJECT / "README.md").read_text().split("## Running a month\n")[1].split("\n#")[0]
    shown = [line.strip() for line in section.splitlines() if line.startswith("    ")]
    commands = [line for line in shown if line.startswith(("touch ", "tmp/main "))]
    return commands, [line for line in shown if line not in commands]


def follow(commands):
    """Returns the notes that were kept, and the ledger's lines."""
    for command in commands:
        subprocess.run(command, shell=True, check=True, capture_output=True)
    return Path("november.txt").read_text(), Path("ledger.csv").read_text().splitlines()


def a_month_that_is_run_twice_keeps_its_notes():
    os.mkdir("tmp")
    os.symlink(os.environ["PROGRAM"], "tmp/main")
    os.symlink(PROJECT / "example", "example")
    commands, ledger_shown = shown_lines()

    notes, ledger = follow(commands)
    assert [line for line in notes.splitlines() if line.startswith("==")] == [
        "== Fox & Page: credit note 1, 2026-11-30 ==",
        "== Owl Books: credit note 2, 2026-11-30 ==",
    ]
    assert ledger == ledger_shown
    assert follow(commands) == (notes + "Nothing new to credit.\n", ledger)


a_month_that_is_run_twice_keeps_its_notes()
