#!/usr/bin/env python3
# Runs the built program, $PROGRAM, on real ledgers: racing, failing to print, and at full size.
import csv
import os
import random
import subprocess
from collections import Counter
from decimal import Decimal
from pathlib import Path

from harness import Purchase, ReturnRow, command, draw_year, read_notes, run, write_files

NOTHING_NEW = "Nothing new to credit.\n"


def issue_options(date, ledger="ledger.csv"):
    return "--ledger", ledger, "--issue", date


def issue(date):
    return run(*issue_options(date)).stdout


def returnable_year(**sizes):
    """Every purchase can be credited, and has a line number, so that the ledger fills up."""
    purchases, returns = draw_year(random.Random(1), **sizes)
    changes = dict(line=1, terms="returnable", return_by="2026-12-31")
    return [purchase._replace(**changes) for purchase in purchases], returns


def small_year():
    return returnable_year(purchase_count=2_000, return_count=2_000, shops=5, titles=20)


def check_ledger(outputs, purchases, returns):
    """Checks that each return was issued once, on the notes that these runs printed."""
    credits, settled, used = Counter(), Counter(), Counter()
    with open("ledger.csv") as file:
        for row in csv.DictReader(file):
            heading = f"{row['shop']}: credit note {row['note']}, {row['issued']}"
            credits[heading] += Decimal(row["credit"])
            settled[row["return"]] += int(row["copies"])
            used[row["invoice"], row["line"]] += int(row["copies"])

    notes = [note for printed in outputs for note in read_notes(printed)]
    assert sorted((note.heading, note.new.total[1]) for note in notes) == sorted(credits.items())
    numbers = sorted(int(heading.split()[-2][:-1]) for heading in credits)
    assert numbers == list(range(1, len(notes) + 1))

    listed = Counter()
    for sent in returns:
        listed[sent.reference] += sent.copies
    assert settled == listed
    assert all(used[bought.invoice, str(bought.line)] <= bought.copies for bought in purchases)


def every_month_at_once():
    """Half of the runs reach the ledger through a link in another folder."""
    purchases, returns = small_year()
    write_files(purchases, returns)
    os.mkdir("elsewhere")
    os.symlink("../ledger.csv", "elsewhere/link.csv")

    outputs = {month: Path(f"notes-{month}") for month in range(1, 13)}
    runs = []
    for month, path in outputs.items():
        ledger = ["ledger.csv", "elsewhere/link.csv"][month % 2]
        arguments = command(*issue_options(f"2026-{month:02}-28", ledger))
        with path.open("w") as notes:
            runs.append(subprocess.Popen(arguments, stdout=notes, stderr=subprocess.DEVNULL))
    assert [process.wait() for process in runs] == [0] * 12
    check_ledger([path.read_text() for path in outputs.values()], purchases, returns)


def notes_that_cannot_be_printed():
    """They're issued all the same, whether the disk is full or the pipe is closed."""
    reader, closed_pipe = os.pipe()
    os.close(reader)
    for stdout in open("/dev/full", "w"), closed_pipe:
        write_files(*small_year())
        arguments = command(*issue_options("2026-12-31"))
        output = subprocess.run(arguments, stdout=stdout, stderr=subprocess.PIPE, text=True)
        assert output.returncode == 3 and "issued credit notes 1 to 5," in output.stderr, output
        assert issue("2026-12-31") == NOTHING_NEW


def a_year_in_two_halves():
    purchases, returns = returnable_year()
    write_files(purchases, returns)
    first_notes = issue("2026-06-30")
    first_ledger = Path("ledger.csv").read_text()
    check_ledger([first_notes, issue("2026-12-31")], purchases, returns)
    assert Path("ledger.csv").read_text().startswith(first_ledger)


def rows_that_differ_only_in_their_line_numbers():
    purchases = [
        Purchase("I-1", "2026-01-01", "S", "T", 1, 10, 40, line=n) for n in range(1, 200_001)
    ]
    returns = [
        ReturnRow("R-1", "2026-06-01", "S", "T", 199_999),
        ReturnRow("R-2", "2026-07-01", "S", "T", 1_000_000),
    ]
    write_files(purchases, returns)
    check_ledger([issue("2026-06-30"), issue("2026-07-31")], purchases, returns)


def returns_with_every_possible_row():
    """Each of ten has a full row for every agreed discount. Half of the copies are refused."""
    discounts = [None] + [Decimal(units) / 100 for units in range(10_001)]
    purchases = [
        Purchase(f"I-{n}", "2026-01-01", "S", f"T{n % 10}", 10**6, 20, 40, line=1)
        for n in range(50_010)
    ]
    returns = [
        ReturnRow(f"R-{n}", "2026-06-01", "S", f"T{n}", 10**6, agreed)
        for agreed in discounts
        for n in range(10)
    ]
    write_files(purchases, returns)
    check_ledger([issue("2026-06-30")], purchases, returns)
    assert issue("2026-07-31") == NOTHING_NEW


every_month_at_once()
notes_that_cannot_be_printed()
a_year_in_two_halves()
rows_that_differ_only_in_their_line_numbers()
returns_with_every_possible_row()
