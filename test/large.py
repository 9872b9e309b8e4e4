#!/usr/bin/env python3
# Runs the built program, $PROGRAM, on large files, and checks the totals that it prints.
import os
import random
import subprocess
from collections import Counter


def shop_sections(purchases, returns):
    with open("purchases.csv", "w") as file:
        file.write("invoice,date,shop,title,copies,list_price,discount,terms,return_by\n")
        file.writelines(f"I-{n},{line}\n" for n, line in enumerate(purchases))
    with open("returns.csv", "w") as file:
        file.write("return,date,shop,title,copies\n")
        file.writelines(f"R-{n},{line}\n" for n, line in enumerate(returns))
    command = [os.environ["PROGRAM"], "purchases.csv", "returns.csv"]
    notes = subprocess.run(command, check=True, stdout=subprocess.PIPE, text=True).stdout
    return ("\n" + notes).split("\n== ")[1:]


def check_totals(section, copies_sent):
    """Checks that a shop's tables agree, and returns its new credit in cents."""
    lines = [line.replace(",", "").replace(".", "").split() for line in section.splitlines()]
    old_note, new_note, bridge = [
        [int(word) for word in line[1:]] for line in lines if line[:1] == ["Total"]
    ]
    [counts] = [line for line in lines if line[:1] == ["Copies:"]]
    sent, accepted, refused = [int(word) for word in counts if word.isdigit()]
    old, price, discount, ineligible, new, difference = bridge
    assert sent == copies_sent == accepted + refused, counts
    assert old == old_note[1] and [accepted, new] == new_note, lines[0]
    assert price + discount + ineligible == difference == new - old, bridge
    return new


# A distributor's year.
rng = random.Random(1)


def account():
    date = f"2026-{rng.randint(1, 12):02}-{rng.randint(1, 28):02}"
    return date, f"S{rng.randrange(300)}", f"T{rng.randrange(200)}", rng.randint(1, 20)


def terms():
    return rng.choice(["returnable,2026-12-28"] * 4 + ["final,", "free,"])


def line(cells):
    return ",".join(map(str, cells))


purchases = [
    line([*account(), rng.randint(500, 4000) / 100, rng.choice([35, 40, 42.5]), terms()])
    for _ in range(300_000)
]
returns = [account() for _ in range(100_000)]
sent_by_shop = Counter()
for _, shop, _, copies in returns:
    sent_by_shop[shop] += copies
sections = shop_sections(purchases, map(line, returns))
assert len(sections) == len(sent_by_shop)
for section in sections:
    check_totals(section, sent_by_shop[section.split()[0]])

# The largest lines, all of one shop and title, with twice as many copies sent back as bought.
[section] = shop_sections(
    ["2026-01-01,S,T,1000000,1000000000,0,returnable,2026-12-31"] * 5_000,
    ["2026-06-01,S,T,1000000"] * 10_000,
)
assert check_totals(section, 10**10) == 5_000 * 10**17
