#!/usr/bin/env python3
# Runs the built program, $PROGRAM, on real ledgers: racing, failing to print, and at full size.
import csv
import os
import random
import subprocess
from collections import Counter
from decimal import Decimal


def start_over(purchases, returns, return_columns="return,date,shop,title,copies"):
    with open("p.csv", "w") as file:
        file.write("invoice,line,date,shop,title,copies,list_price,discount,terms,return_by\n")
        file.writelines(f"{','.join(map(str, row))},returnable,2026-12-31\n" for row in purchases)
    with open("r.csv", "w") as file:
        file.write(f"{return_columns}\n")
        file.writelines(f"{','.join(map(str, cells))}\n" for cells in returns)
    open("ledger.csv", "w").close()


def command(date, ledger="ledger.csv"):
    return [os.environ["PROGRAM"], "p.csv", "r.csv", "--ledger", ledger, "--issue", date]


def issue(date):
    output = subprocess.run(command(date), capture_output=True, text=True)
    assert output.returncode == 0, output.stderr
    return output.stdout


def check_ledger(printed, purchases, returns):
    """Checks that each return was issued once, on the notes that were printed."""
    credits, sent, used = Counter(), Counter(), Counter()
    with open("ledger.csv") as file:
        for row in csv.DictReader(file):
            heading = f"{row['shop']}: credit note {row['note']}, {row['issued']}"
            credits[heading] += Decimal(row["credit"])
            sent[row["return"]] += int(row["copies"])
            used[row["invoice"], row["line"]] += int(row["copies"])

    notes = []
    for section in ("\n" + printed).split("\n== ")[1:]:
        totals = [line for line in section.splitlines() if line.startswith("Total")]
        notes.append((section.split(" ==")[0], Decimal(totals[1].split()[-1].replace(",", ""))))

    assert sorted(notes) == sorted(credits.items())
    numbers = sorted(int(heading.split()[-2][:-1]) for heading in credits)
    assert numbers == list(range(1, len(notes) + 1))
    listed = Counter()
    for reference, *_, copies in returns:
        listed[reference] += copies
    assert sent == listed
    assert all(used[invoice, str(line)] <= copies for invoice, line, *_, copies, _, _ in purchases)


def year(purchase_count, return_count, shops, titles):
    rng = random.Random(1)

    def account():
        date = f"2026-{rng.randint(1, 12):02}-{rng.randint(1, 28):02}"
        return date, f"S{rng.randrange(shops)}", f"T{rng.randrange(titles)}", rng.randint(1, 20)

    purchases = [
        (f"I-{n}", 1, *account(), rng.randint(500, 4000) / 100, 42.5) for n in range(purchase_count)
    ]
    return purchases, [(f"R-{n}", *account()) for n in range(return_count)]


# Every month at once, half of them through a link from another folder.
purchases, returns = year(2_000, 2_000, shops=5, titles=20)
start_over(purchases, returns)
os.mkdir("elsewhere")
os.symlink("../ledger.csv", "elsewhere/link.csv")
runs = []
for month in range(1, 13):
    with open(f"notes-{month}", "w") as notes:
        arguments = command(f"2026-{month:02}-28", ["ledger.csv", "elsewhere/link.csv"][month % 2])
        runs.append(subprocess.Popen(arguments, stdout=notes, stderr=subprocess.DEVNULL))
assert [run.wait() for run in runs] == [0] * 12
check_ledger("".join(open(f"notes-{month}").read() for month in range(1, 13)), purchases, returns)

# The notes are issued even if they can't be printed, to a full disk or to a closed pipe.
reader, closed_pipe = os.pipe()
os.close(reader)
for stdout in open("/dev/full", "w"), closed_pipe:
    start_over(purchases, returns)
    output = subprocess.run(command("2026-12-31"), stdout=stdout, stderr=subprocess.PIPE, text=True)
    assert output.returncode == 3 and "issued credit notes 1 to 5," in output.stderr, output
    assert issue("2026-12-31") == "Nothing new to credit.\n"

# A distributor's year, in two halves.
purchases, returns = year(300_000, 100_000, shops=300, titles=200)
start_over(purchases, returns)
printed = issue("2026-06-30")
first_half = open("ledger.csv").read()
check_ledger(printed + issue("2026-12-31"), purchases, returns)
assert open("ledger.csv").read().startswith(first_half)

# Many rows that differ only in their line numbers.
purchases = [("I-1", n, "2026-01-01", "S", "T", 1, 10, 40) for n in range(1, 200_001)]
returns = [("R-1", "2026-06-01", "S", "T", 199_999), ("R-2", "2026-07-01", "S", "T", 1_000_000)]
start_over(purchases, returns)
check_ledger(issue("2026-06-30") + issue("2026-07-31"), purchases, returns)

# Ten returns, each with a full row for every agreed discount that there can be. Half of the copies
# are refused.
discounts = [""] + [Decimal(units) / 100 for units in range(10_001)]
purchases = [(f"I-{n}", 1, "2026-01-01", "S", f"T{n % 10}", 10**6, 20, 40) for n in range(50_010)]
returns = [
    (f"R-{n}", agreed, "2026-06-01", "S", f"T{n}", 10**6) for agreed in discounts for n in range(10)
]
start_over(purchases, returns, "return,agreed_discount,date,shop,title,copies")
check_ledger(issue("2026-06-30"), purchases, returns)
assert issue("2026-07-31") == "Nothing new to credit.\n"
