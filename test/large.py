#!/usr/bin/env python3
"""Checks the built program's vector code and threads against a plain version, on 500,000 rows."""
import collections
import os
import random
import statistics
import subprocess
from datetime import date, timedelta

ROWS = 500_000
START, AS_OF = date(2025, 1, 1), date(2025, 8, 20)
EARLIER_START, EARLIER_END, OVERDUE_THROUGH = date(2024, 1, 1), date(2024, 8, 20), date(2024, 7, 21)
EARLIER_YEAR_END = date(2024, 12, 31)
CAMPAIGNS = ["Food bank", "Roof, phase 2", "Winter shelter"]
STEPS = ["New", "Returning", "Gave more", "Gave the same", "Gave less", "Lapsed", "Not overdue yet",
         "Refunded later", "Refunds only", "Anonymous"]
CAMPAIGN_STEPS = STEPS + ["Nothing in either"]

# The step comes from all of a donor's gifts, even in one campaign's report.
Donor = collections.namedtuple("Donor", "name step gifts")


def money(cents, plus=""):
    sign = "-" if cents < 0 else plus if cents > 0 else ""
    return f"{sign}{abs(cents) // 100:,}.{abs(cents) % 100:02}"


def write_export():
    """Returns each donor's (day, campaign, cents), with an anonymous gift as a donor of its own."""
    rng = random.Random(1)
    donors = collections.defaultdict(list)
    with open("gifts.csv", "w") as out:
        out.write("date,donor,campaign,type,amount\n")
        for row in range(ROWS):
            day = date(2023, 6, 1) + timedelta(rng.randrange(900))
            name = "" if rng.random() < 0.01 else f"donor{rng.randrange(ROWS // 3)}@example.org"
            campaign = rng.choice(CAMPAIGNS)
            cents = rng.choice([1000, 2500, rng.randrange(1, 50_000)])
            kind = "refund" if rng.random() < 0.03 else "gift"
            cell = name or rng.choice(["", "Anonymous"])
            spelling = cell.upper() if rng.random() < 0.1 else cell
            out.write(f'{day},{spelling},"{campaign}",{kind},{cents // 100}.{cents % 100:02}\n')
            donors[name or row].append((day, campaign, -cents if kind == "refund" else cents))
    return donors


def total(gifts, first, last):
    return sum(cents for day, _, cents in gifts if first <= day <= last)


def totals(gifts):
    return total(gifts, EARLIER_START, EARLIER_END), total(gifts, START, AS_OF)


def category(name, gifts):
    earlier, current = totals(gifts)
    if earlier == current == 0:
        return "Nothing in either"
    if not isinstance(name, str):
        return "Anonymous"
    if earlier > 0 and current > 0:
        return "Gave the same" if current == earlier else "Gave more" if current > earlier else "Gave less"
    if current > 0:
        return "Returning" if any(day < START for day, _, _ in gifts) else "New"
    if earlier > 0:
        if total(gifts, EARLIER_START, EARLIER_YEAR_END) <= 0:
            return "Refunded later"
        recent = sum(cents for day, _, cents in gifts if OVERDUE_THROUGH < day <= EARLIER_END and cents > 0)
        return "Lapsed" if earlier > recent else "Not overdue yet"
    return "Refunds only"


def amounts_line(label, gifts):
    earlier, current = totals(gifts)
    return f"{label} {money(earlier)} {money(current)} {money(current - earlier, '+')}"


def without_padding(printed):
    return "\n".join(" ".join(line.rstrip("+- ").split()) for line in printed.split("\n"))


def expect_lines(printed, lines):
    """The lines have to be in the report, one after another. The chart's bars are left out."""
    report = without_padding(printed)
    expected = "\n" + "\n".join(lines) + "\n"
    assert expected in report, f"expected:{expected}in:\n{report}"


def run(file, *options):
    """Returns the report and the list of donors."""
    command = [os.environ["PROGRAM"], file, "--as-of", str(AS_OF), *options]
    return [subprocess.run(command + more, check=True, capture_output=True, text=True).stdout
            for more in [[], ["--donors", "all"]]]


def plain(cents):
    return money(cents).replace(",", "")


def history(gifts):
    so_far = [gift for gift in gifts if gift[0] <= AS_OF]
    lifetime = plain(sum(cents for _, _, cents in so_far))
    given = [gift for gift in so_far if gift[2] > 0]
    if not given:
        return f"{lifetime},,,,"
    day, campaign, cents = min(given, key=lambda gift: (AS_OF - gift[0], -gift[2], gift[1]))
    cell = f'"{campaign}"' if "," in campaign else campaign
    return f"{lifetime},{min(given)[0]},{day},{plain(cents)},{cell}"


def given_to(campaign, gifts):
    """With None for the campaign, all the gifts count."""
    return [gift for gift in gifts if campaign in (None, gift[1])]


def counted_donors(donors, campaign):
    """Returns (donor, earlier, current) for each donor who has a total that isn't zero."""
    everyone = [(donor, *totals(given_to(campaign, donor.gifts))) for donor in donors]
    return [(donor, then, now) for donor, then, now in everyone if then or now]


def step_lines(counted, steps):
    earlier, current = sum(then for _, then, _ in counted), sum(now for _, _, now in counted)
    lines, running = [f"Earlier income {money(earlier)}"], earlier
    for step in steps:
        changes = [now - then for donor, then, now in counted if donor.step == step]
        running += sum(changes)
        lines.append(f"{step} {len(changes):,} {money(sum(changes), '+')} {money(running)}")
    return lines + [f"Current income {money(current - earlier, '+')} {money(current)}"]


def list_rows(counted):
    median = statistics.median_low(max(abs(then), abs(now)) for _, then, now in counted)
    rows = []
    for donor, then, now in counted:
        large = "yes" if max(abs(then), abs(now)) >= 10 * median else "no"
        cells = [donor.name, donor.step, plain(then), plain(now), plain(now - then), large, history(donor.gifts)]
        rows.append((CAMPAIGN_STEPS.index(donor.step), -abs(now - then), -now, ",".join(cells)))
    return [row[-1] for row in sorted(rows)]


def check_report_and_list(output, donors, campaign=None):
    printed, donor_list = output
    counted = counted_donors(donors, campaign)
    expect_lines(printed, step_lines(counted, STEPS if campaign is None else CAMPAIGN_STEPS))
    rest = sum(total(given_to(campaign, donor.gifts), EARLIER_END + timedelta(1), EARLIER_YEAR_END)
               for donor in donors)
    assert f"The rest of the earlier period brought in {money(rest)}.\n" in printed
    assert donor_list.splitlines()[1:] == list_rows(counted)


def check_campaigns_table(printed, donors):
    everything = [gift for donor in donors for gift in donor.gifts]
    by_step = [(step, [gift for donor in donors if donor.step == step for gift in donor.gifts]) for step in STEPS]
    for campaign in CAMPAIGNS:
        expect_lines(printed, [amounts_line(label, given_to(campaign, gifts))
                               for label, gifts in [(campaign, everything)] + by_step])


def write_other_orders():
    """A file in date order is read another way, with its older rows last. Some strays upset that."""
    with open("gifts.csv") as export:
        header, *rows = export
    rows.sort()
    strays = rows[:50_000] + rows[-ROWS // 4:-ROWS // 5] + rows[50_000:-ROWS // 4] + rows[-ROWS // 5:]
    for file, lines, line_end in [("in_order.csv", rows, "\n"), ("reversed.csv", rows[::-1], "\r\n"),
                                  ("strays.csv", strays, "\n")]:
        with open(file, "w", newline=line_end) as out:
            out.writelines([header] + lines)


def main():
    donors = [Donor(name if isinstance(name, str) else "", category(name, gifts), gifts)
              for name, gifts in write_export().items()]
    write_other_orders()

    whole = run("gifts.csv")
    check_report_and_list(whole, donors)
    check_campaigns_table(whole[0], donors)
    for file in ["in_order.csv", "reversed.csv", "strays.csv"]:
        assert run(file) == whole, file

    campaign = CAMPAIGNS[1]
    one = run("gifts.csv", "--campaign", campaign)
    check_report_and_list(one, donors, campaign)
    assert run("strays.csv", "--campaign", campaign) == one


main()
