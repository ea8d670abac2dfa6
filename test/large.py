#!/usr/bin/env python3
"""Checks the built program's vector code and threads against a plain version, on 500,000 rows."""
import collections
import os
import random
import statistics
import subprocess
from datetime import date, timedelta

ROWS = 500_000
START, AS_OF = date(2025, 1, 1), date(2025, 8, 20)
EARLIER_START, EARLIER_END, OVERDUE_THROUGH = date(2024, 1, 1), date(2024, 8, 20), date(2024, 7, 21)
CAMPAIGNS = ["Food bank", "Roof, phase 2", "Winter shelter"]


def money(cents, plus=""):
    sign = "-" if cents < 0 else plus if cents > 0 else ""
    return f"{sign}{abs(cents) // 100:,}.{abs(cents) % 100:02}"


def write_export():
    """Returns each donor's (day, campaign, cents), with an anonymous gift as a donor of its own."""
    rng = random.Random(1)
    donors = collections.defaultdict(list)
    with open("gifts.csv", "w") as out:
        out.write("date,donor,campaign,type,amount\n")
        for row in range(ROWS):
            day = date(2023, 6, 1) + timedelta(rng.randrange(900))
            name = "" if rng.random() < 0.01 else f"donor{rng.randrange(ROWS // 3)}@example.org"
            campaign = rng.choice(CAMPAIGNS)
            cents = rng.choice([1000, 2500, rng.randrange(1, 50_000)])
            kind = "refund" if rng.random() < 0.03 else "gift"
            cell = name or rng.choice(["", "Anonymous"])
            spelling = cell.upper() if rng.random() < 0.1 else cell
            out.write(f'{day},{spelling},"{campaign}",{kind},{cents // 100}.{cents % 100:02}\n')
            donors[name or row].append((day, campaign, -cents if kind == "refund" else cents))
    return donors


def total(gifts, first, last):
    return sum(cents for day, _, cents in gifts if first <= day <= last)


def category(name, gifts):
    earlier, current = total(gifts, EARLIER_START, EARLIER_END), total(gifts, START, AS_OF)
    if earlier == current == 0:
        return "Nothing in either"
    if not isinstance(name, str):
        return "Anonymous"
    if earlier > 0 and current > 0:
        return "Gave the same" if current == earlier else "Gave more" if current > earlier else "Gave less"
    if current > 0:
        return "Returning" if any(day < START for day, _, _ in gifts) else "New"
    if earlier > 0:
        if total(gifts, EARLIER_START, date(2024, 12, 31)) <= 0:
            return "Refunded later"
        recent = sum(cents for day, _, cents in gifts if OVERDUE_THROUGH < day <= EARLIER_END and cents > 0)
        return "Lapsed" if earlier > recent else "Not overdue yet"
    return "Refunds only"


def amounts_line(label, gifts):
    earlier, current = total(gifts, EARLIER_START, EARLIER_END), total(gifts, START, AS_OF)
    return f"{label} {money(earlier)} {money(current)} {money(current - earlier, '+')}"


def without_padding(printed):
    return "\n".join(" ".join(line.rstrip("+- ").split()) for line in printed.split("\n"))


def expect_lines(report, lines):
    """The lines have to be in the report, one after another. The chart's bars are left out."""
    expected = "\n" + "\n".join(lines) + "\n"
    assert expected in report, f"expected:{expected}in:\n{report}"


donors = write_export()
members = collections.defaultdict(list)
for name, gifts in donors.items():
    members[category(name, gifts)].append(gifts)


def run(file, *options):
    """Returns the report and the list of donors."""
    command = [os.environ["PROGRAM"], file, "--as-of", str(AS_OF), *options]
    return [subprocess.run(command + more, check=True, capture_output=True, text=True).stdout
            for more in [[], ["--donors", "all"]]]


def run_on(header, rows, line_end="\n"):
    with open("other.csv", "w", newline=line_end) as out:
        out.writelines([header] + rows)
    return run("other.csv")


# A file in date order is read another way, with its older rows last. Some strays upset that.
output = run("gifts.csv")
with open("gifts.csv") as export:
    header, *rows = export
in_order = sorted(rows)
assert run_on(header, in_order) == output
assert run_on(header, in_order[::-1], "\r\n") == output
assert run_on(header, in_order[:50_000] + in_order[-ROWS // 4:-ROWS // 5] + in_order[50_000:-ROWS // 4]
              + in_order[-ROWS // 5:]) == output

printed, donor_list = output
report = without_padding(printed)

STEPS = ["New", "Returning", "Gave more", "Gave the same", "Gave less", "Lapsed", "Not overdue yet",
         "Refunded later", "Refunds only", "Anonymous"]
CAMPAIGN_STEPS = STEPS + ["Nothing in either"]
gifts_in = {step: [gift for gifts in members[step] for gift in gifts] for step in members}
everything = [gift for gifts in gifts_in.values() for gift in gifts]
earlier, current = total(everything, EARLIER_START, EARLIER_END), total(everything, START, AS_OF)

lines, running = [f"Earlier income {money(earlier)}"], earlier
for step in STEPS:
    change = total(gifts_in[step], START, AS_OF) - total(gifts_in[step], EARLIER_START, EARLIER_END)
    running += change
    lines.append(f"{step} {len(members[step]):,} {money(change, '+')} {money(running)}")
expect_lines(report, lines + [f"Current income {money(current - earlier, '+')} {money(current)}"])

for campaign in CAMPAIGNS:
    parts = [(campaign, everything)] + [(step, gifts_in[step]) for step in STEPS]
    expect_lines(report, [amounts_line(label, [gift for gift in gifts if gift[1] == campaign])
                          for label, gifts in parts])


def plain(cents):
    return money(cents).replace(",", "")


def history(gifts):
    so_far = [gift for gift in gifts if gift[0] <= AS_OF]
    lifetime = plain(sum(cents for _, _, cents in so_far))
    given = [gift for gift in so_far if gift[2] > 0]
    if not given:
        return f"{lifetime},,,,"
    day, campaign, cents = min(given, key=lambda gift: (AS_OF - gift[0], -gift[2], gift[1]))
    cell = f'"{campaign}"' if "," in campaign else campaign
    return f"{lifetime},{min(given)[0]},{day},{plain(cents)},{cell}"


def donor_rows(counted):
    """`counted` has those of each donor's gifts that count in the amounts."""
    totals = {name: (total(gifts, EARLIER_START, EARLIER_END), total(gifts, START, AS_OF))
              for name, gifts in counted.items()}
    weights = {name: max(map(abs, both)) for name, both in totals.items() if any(both)}
    median = statistics.median_low(weights.values())
    for name, weight in weights.items():
        step, (then, now) = category(name, donors[name]), totals[name]
        cells = [name if isinstance(name, str) else "", step, plain(then), plain(now), plain(now - then),
                 "yes" if weight >= 10 * median else "no", history(donors[name])]
        yield CAMPAIGN_STEPS.index(step), -abs(now - then), -now, ",".join(cells)


assert donor_list.splitlines()[1:] == [row[-1] for row in sorted(donor_rows(donors))]

# One campaign's report and list. Its donors keep the steps of all their giving.
campaign = CAMPAIGNS[1]
counted = {name: [gift for gift in gifts if gift[1] == campaign] for name, gifts in donors.items()}
printed, donor_list = run("gifts.csv", "--campaign", campaign)
assert run("other.csv", "--campaign", campaign) == [printed, donor_list]
expected = sorted(donor_rows(counted))
assert donor_list.splitlines()[1:] == [row[-1] for row in expected]

own = {step: [gift for gift in gifts if gift[1] == campaign] for step, gifts in gifts_in.items()}
running = sum(total(gifts, EARLIER_START, EARLIER_END) for gifts in own.values())
lines = [f"Earlier income {money(running)}"]
for at, step in enumerate(CAMPAIGN_STEPS):
    change = total(own[step], START, AS_OF) - total(own[step], EARLIER_START, EARLIER_END)
    running += change
    lines.append(f"{step} {sum(row[0] == at for row in expected):,} {money(change, '+')} {money(running)}")
expect_lines(without_padding(printed), lines)
rest = sum(total(gifts, EARLIER_END + timedelta(1), date(2024, 12, 31)) for gifts in own.values())
assert f"The rest of the earlier period brought in {money(rest)}.\n" in printed
