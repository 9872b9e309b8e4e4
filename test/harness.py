"""What the scripts share: writing the files, running $PROGRAM on them, and reading its notes."""
import csv
import os
import subprocess
from collections import namedtuple
from decimal import Decimal

# A `line` or an `agreed_discount` of None is an empty cell, and the column is left out if all are.
Purchase = namedtuple(
    "Purchase",
    "invoice date shop title copies list_price discount terms return_by line",
    defaults=["returnable", "2026-12-31", None],
)
ReturnRow = namedtuple(
    "ReturnRow", "reference date shop title copies agreed_discount", defaults=[None]
)


def write_files(purchases, returns):
    """Writes the two files, and an empty ledger."""
    write_csv("purchases.csv", Purchase._fields, purchases)
    write_csv("returns.csv", ["return", *ReturnRow._fields[1:]], returns)
    open("ledger.csv", "w").close()


def write_csv(path, header, rows):
    """The last column is the optional one."""
    width = len(header) - all(row[-1] is None for row in rows)
    with open(path, "w", newline="") as file:
        csv.writer(file, lineterminator="\n").writerows(row[:width] for row in [header, *rows])


def draw_year(rng, purchase_count=300_000, return_count=100_000, shops=300, titles=200):
    """Returns a distributor's purchases and returns for 2026, in no order."""

    def draw_copies():
        date = f"2026-{rng.randint(1, 12):02}-{rng.randint(1, 28):02}"
        return date, f"S{rng.randrange(shops)}", f"T{rng.randrange(titles)}", rng.randint(1, 20)

    def draw_purchase(invoice):
        date, shop, title, copies = draw_copies()
        list_price = Decimal(rng.randint(500, 4000)) / 100
        discount = Decimal(rng.choice(["35", "40", "42.5"]))
        terms, return_by = rng.choice(
            [("returnable", "2026-12-28")] * 4
            + [("returnable", max(date, "2026-06-15")), ("final", ""), ("free", "")]
        )
        return Purchase(invoice, date, shop, title, copies, list_price, discount, terms, return_by)

    purchases = [draw_purchase(f"I-{n}") for n in range(purchase_count)]
    return purchases, [ReturnRow(f"R-{n}", *draw_copies()) for n in range(return_count)]


def command(*options):
    return [os.environ["PROGRAM"], "purchases.csv", "returns.csv", *options]


def run(*options):
    output = subprocess.run(command(*options), capture_output=True, text=True)
    assert output.returncode == 0, output.stderr
    return output


# Each row is a list of words. `total` has the figures on the table's last line.
Table = namedtuple("Table", "rows total")

# One shop's part of the output. `copies` has the numbers sent back, accepted and refused.
Note = namedtuple("Note", "heading old new copies difference")


def read_notes(printed):
    """No shop or title may have a space or a comma in it."""
    sections = ("\n" + printed).split("\n== ")[1:]
    return [read_note(section) for section in sections]


def read_note(section):
    heading, old, new, refusals, difference = section.split("\n\n")
    counts = refusals.splitlines()[0]
    assert counts.startswith("Copies:"), counts
    return Note(
        heading.removesuffix(" =="),
        read_table(old, "Old"),
        read_table(new, "New"),
        [int(word) for word in counts.split() if word.isdigit()],
        read_table(difference, "From"),
    )


def read_table(text, first_word):
    title, _, *rows, total = [line.replace(",", "").split() for line in text.splitlines()]
    assert (title[0], total[0]) == (first_word, "Total"), text
    return Table(rows, [Decimal(word) for word in total[1:]])
