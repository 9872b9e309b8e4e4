#!/usr/bin/env python3
# Runs the built program, $PROGRAM, on large files, and checks what it prints against them.
import os
import random
import subprocess
from collections import Counter, defaultdict, namedtuple
from decimal import Decimal


RETURN_COLUMNS = "date,shop,title,copies"


def run(id_columns, purchases, returns, return_columns=RETURN_COLUMNS):
    """Each purchase starts with its cells for id_columns."""
    with open("purchases.csv", "w") as file:
        file.write(f"{id_columns},date,shop,title,copies,list_price,discount,terms,return_by\n")
        file.writelines(f"{line}\n" for line in purchases)
    with open("returns.csv", "w") as file:
        file.write(f"return,{return_columns}\n")
        file.writelines(f"R-{n},{line}\n" for n, line in enumerate(returns))
    command = [os.environ["PROGRAM"], "purchases.csv", "returns.csv"]
    output = subprocess.run(command, capture_output=True, text=True)
    assert output.returncode == 0, output.stderr
    return output


def shop_sections(purchases, returns, return_columns=RETURN_COLUMNS):
    """Returns each shop's notes, and the warnings."""
    numbered = (f"I-{n},{line}" for n, line in enumerate(purchases))
    output = run("invoice", numbered, returns, return_columns)
    return ("\n" + output.stdout).split("\n== ")[1:], output.stderr.splitlines()


def check_totals(section, copies_sent):
    """Checks that a shop's tables agree, and returns its new credit in cents."""
    lines = [line.replace(",", "").replace(".", "").split() for line in section.splitlines()]
    old_note, new_note, bridge = [
        [int(word) for word in line[1:]] for line in lines if line[:1] == ["Total"]
    ]
    [counts] = [line for line in lines if line[:1] == ["Copies:"]]
    sent, accepted, refused = [int(word) for word in counts if word.isdigit()]
    old, price, discount, ineligible, new, difference = bridge
    assert sent == copies_sent == accepted + refused, counts
    assert old == old_note[1] and [accepted, new] == new_note, lines[0]
    assert price + discount + ineligible == difference == new - old, bridge
    return new


def table(section, title):
    """Returns the words of each row of the table with that title, and of its total."""
    [block] = [block for block in section.split("\n\n") if block.startswith(title)]
    *rows, total = [line.replace(",", "").split() for line in block.splitlines()[2:]]
    return rows, total


def check_columns(section):
    """Checks that each table's lines add up to its totals."""
    for title, columns in ("Old", [3, 7]), ("New", [3, 7]), ("From", range(2, 8)):
        rows, total = table(section, title)
        sums = [sum(Decimal(row[column]) for row in rows) for column in columns]
        assert sums == [Decimal(word) for word in total[1:]], total


Purchase = namedtuple("Purchase", "date shop title copies price discount terms return_by")
Return = namedtuple("Return", "date shop title copies agreed", defaults=[""])


def check_rules(sections, warnings, purchases, returns):
    """Checks the spec's rules on the lines of the new notes, which a shop is paid from."""
    purchases = [Purchase(*line.split(",")) for line in purchases]
    returns = [Return(*line.split(",")) for line in returns]
    left = [int(purchase.copies) for purchase in purchases]
    returnable = defaultdict(list)
    for at in sorted(range(len(purchases)), key=lambda at: purchases[at].date):
        if purchases[at].terms == "returnable":
            returnable[purchases[at].shop, purchases[at].title].append(at)

    credits = defaultdict(list)
    for section in sections:
        shop = section.split(" ", 1)[0]
        for reference, *row in table(section, "New")[0]:
            credits[shop, reference].append(row)

    expected_warnings = []
    for number, sent in sorted(enumerate(returns), key=lambda pair: pair[1].date):
        eligible = (
            at
            for at in returnable[sent.shop, sent.title]
            if left[at] > 0 and purchases[at].date <= sent.date <= purchases[at].return_by
        )
        unmatched = int(sent.copies)
        rows = credits.pop((sent.shop, f"R-{number}"), [])
        if sent.agreed and any(row[4] != f"{sent.agreed}%" for row in rows):
            expected_warnings.append(
                f"bookcredit: warning: return R-{number}: "
                f"the agreed discount on {sent.title} would credit more than was paid"
            )
        for row in rows:
            title, invoice, copies, price, discount, each, amount = row
            oldest = next(eligible)
            assert (title, invoice) == (sent.title, f"I-{oldest}"), row
            assert int(copies) == min(left[oldest], unmatched) > 0, row
            left[oldest] -= int(copies)
            unmatched -= int(copies)

            bought = purchases[oldest]
            # These discounts are far enough apart that the larger always gives fewer cents.
            due = max(bought.discount, sent.agreed or "0", key=Decimal)
            assert Decimal(price) == Decimal(bought.price) and discount == f"{due}%", row
            exact = Decimal(bought.price) * (100 - Decimal(due)) / 100
            assert 0 <= exact - Decimal(each) < Decimal("0.01"), row
            assert Decimal(amount) == Decimal(each) * int(copies), row
        assert unmatched == 0 or next(eligible, None) is None, sent
    assert not credits
    assert warnings == expected_warnings


# A distributor's year.
rng = random.Random(1)


def account():
    date = f"2026-{rng.randint(1, 12):02}-{rng.randint(1, 28):02}"
    return date, f"S{rng.randrange(300)}", f"T{rng.randrange(200)}", rng.randint(1, 20)


def terms(date):
    short = f"returnable,{max(date, '2026-06-15')}"
    return rng.choice(["returnable,2026-12-28"] * 4 + [short, "final,", "free,"])


def line(cells):
    return ",".join(map(str, cells))


purchases = [
    line([*cells, rng.randint(500, 4000) / 100, rng.choice([35, 40, 42.5]), terms(cells[0])])
    for cells in (account() for _ in range(300_000))
]
returns = [account() for _ in range(100_000)]
sent_by_shop = Counter()
for _, shop, _, copies in returns:
    sent_by_shop[shop] += copies

# It's run as it is, and then with discounts agreed that are above, among and below the invoices'.
worn = [(*cells, rng.choice(["", 0, 37.5, 40, 62.25, 100])) for cells in returns]
for rows, columns in (returns, RETURN_COLUMNS), (worn, f"{RETURN_COLUMNS},agreed_discount"):
    sections, warnings = shop_sections(purchases, map(line, rows), columns)
    assert len(sections) == len(sent_by_shop)
    for section in sections:
        check_totals(section, sent_by_shop[section.split()[0]])
        check_columns(section)
    check_rules(sections, warnings, purchases, map(line, rows))

# The largest lines, all of one shop and title, with twice as many copies sent back as bought.
[section], warnings = shop_sections(
    ["2026-01-01,S,T,1000000,1000000000,0,returnable,2026-12-31"] * 5_000,
    ["2026-06-01,S,T,1000000"] * 10_000,
)
assert not warnings, warnings
assert check_totals(section, 10**10) == 5_000 * 10**17
check_columns(section)

# One invoice with every line number, and a warning for each return but the first.
output = run(
    "invoice,line",
    (f"I-1,{n},2026-01-01,S,T,1,10,40,returnable,2026-12-31" for n in range(1, 1_000_001)),
    ["2026-06-01,S,T,1000000"] + [f"2026-06-01,S,U{n},1" for n in range(1, 100_000)],
)
assert "Copies: 1099999 sent back, 1000000 accepted, 99999 refused" in output.stdout
assert output.stderr.splitlines() == [
    f"bookcredit: warning: return R-{n}: no purchase has the title U{n}" for n in range(1, 100_000)
]
