#!/usr/bin/env python3
# Runs the built program, $PROGRAM, on large files, and checks what it prints against them.
import random
from collections import Counter, defaultdict
from decimal import Decimal

from harness import Purchase, ReturnRow, draw_year, read_notes, run, write_files


def notes_and_warnings(purchases, returns):
    write_files(purchases, returns)
    output = run()
    return read_notes(output.stdout), output.stderr.splitlines()


def check_totals(note, copies_sent):
    """Checks that a shop's tables agree with each other."""
    sent, accepted, refused = note.copies
    old, price, discount, ineligible, new, difference = note.difference.total
    assert sent == copies_sent == accepted + refused, note.copies
    assert old == note.old.total[1] and [accepted, new] == note.new.total, note.heading
    assert price + discount + ineligible == difference == new - old, note.difference.total


def check_columns(note):
    """Checks that each table's lines add up to its totals."""
    for table, columns in (note.old, [3, 7]), (note.new, [3, 7]), (note.difference, range(2, 8)):
        sums = [sum(Decimal(row[column]) for row in table.rows) for column in columns]
        assert sums == table.total, table.total


def check_rules(notes, warnings, purchases, returns):
    """Checks the spec's rules on the lines of the new notes, which a shop is paid from."""
    left = {purchase.invoice: purchase.copies for purchase in purchases}
    returnable = defaultdict(list)
    for purchase in sorted(purchases, key=lambda purchase: purchase.date):
        if purchase.terms == "returnable":
            returnable[purchase.shop, purchase.title].append(purchase)

    credits = defaultdict(list)
    for note in notes:
        for reference, *row in note.new.rows:
            credits[note.heading, reference].append(row)

    expected_warnings = []
    for sent in sorted(returns, key=lambda sent: sent.date):
        eligible = (
            purchase
            for purchase in returnable[sent.shop, sent.title]
            if left[purchase.invoice] > 0 and purchase.date <= sent.date <= purchase.return_by
        )
        unmatched = sent.copies
        agreed = sent.agreed_discount
        rows = credits.pop((sent.shop, sent.reference), [])
        if agreed is not None and any(row[4] != f"{agreed}%" for row in rows):
            expected_warnings.append(
                f"bookcredit: warning: return {sent.reference}: "
                f"the agreed discount on {sent.title} would credit more than was paid"
            )
        for row in rows:
            title, invoice, copies, price, discount, each, amount = row
            oldest = next(eligible)
            assert (title, invoice) == (sent.title, oldest.invoice), row
            assert int(copies) == min(left[invoice], unmatched) > 0, row
            left[invoice] -= int(copies)
            unmatched -= int(copies)

            # These discounts are far enough apart that the larger always gives fewer cents.
            due = max(oldest.discount, agreed or 0)
            assert Decimal(price) == oldest.list_price and discount == f"{due}%", row
            exact = oldest.list_price * (100 - due) / 100
            assert 0 <= exact - Decimal(each) < Decimal("0.01"), row
            assert Decimal(amount) == Decimal(each) * int(copies), row
        assert unmatched == 0 or next(eligible, None) is None, sent
    assert not credits
    assert warnings == expected_warnings


def check_year(purchases, returns):
    sent_by_shop = Counter()
    for sent in returns:
        sent_by_shop[sent.shop] += sent.copies

    notes, warnings = notes_and_warnings(purchases, returns)
    assert len(notes) == len(sent_by_shop)
    for note in notes:
        check_totals(note, sent_by_shop[note.heading])
        check_columns(note)
    check_rules(notes, warnings, purchases, returns)


def a_year_with_and_without_agreed_discounts():
    """The agreed discounts are above, among and below the invoices'."""
    rng = random.Random(1)
    purchases, returns = draw_year(rng)
    check_year(purchases, returns)

    discounts = [None, *map(Decimal, ["0", "37.5", "40", "62.25", "100"])]
    worn = [sent._replace(agreed_discount=rng.choice(discounts)) for sent in returns]
    check_year(purchases, worn)


def the_largest_lines():
    """They're all of one shop and title, with twice as many copies sent back as bought."""
    [note], warnings = notes_and_warnings(
        [Purchase(f"I-{n}", "2026-01-01", "S", "T", 10**6, 10**9, 0) for n in range(5_000)],
        [ReturnRow(f"R-{n}", "2026-06-01", "S", "T", 10**6) for n in range(10_000)],
    )
    assert not warnings, warnings
    assert note.new.total[1] == 5_000 * 10**15
    check_totals(note, 10**10)
    check_columns(note)


def one_invoice_with_every_line_number():
    """The first return takes all of its copies, and each of the others gets a warning."""
    unknown = [ReturnRow(f"R-{n}", "2026-06-01", "S", f"U{n}", 1) for n in range(1, 100_000)]
    [note], warnings = notes_and_warnings(
        [Purchase("I-1", "2026-01-01", "S", "T", 1, 10, 40, line=n) for n in range(1, 1_000_001)],
        [ReturnRow("R-0", "2026-06-01", "S", "T", 1_000_000), *unknown],
    )
    assert note.copies == [1_099_999, 1_000_000, 99_999]
    assert warnings == [
        f"bookcredit: warning: return {sent.reference}: no purchase has the title {sent.title}"
        for sent in unknown
    ]


a_year_with_and_without_agreed_discounts()
the_largest_lines()
one_invoice_with_every_line_number()
