"""Prints a large charity's five-year export, to time the program on.

    python3 bench/make_export.py [DONORS] > export.csv

The default of two million donors gives about 20 million rows, or 1.8 GB.
"""
import itertools
import random
import sys
from datetime import date, timedelta

FIRST_DAY, DAYS = date(2021, 1, 1), 1826
GIVEN = "ann bo cyrus dee emil farah gita hugo ines jun katherine liam mohammed noor olivia".split()
FAMILY = "ng smith jones patel okafor williams garcia kowalski brown murphy chen robertson".split()
HOSTS = "example.org example.com example.net mail.example post.example.org".split()
CAUSES = ["General", "Food bank", "Winter shelter", "Clean water", "Roof", "Youth mentoring",
          "Café", "Emergency relief"]
CAMPAIGNS = [cause + kind for kind in ["", " appeal", " run", " gala", " 2030"] for cause in CAUSES]
CAMPAIGNS[9] = '"Roof, phase 2"'
POPULARITY = list(itertools.accumulate(1 / rank ** 1.3 for rank in range(1, 41)))
NOTES = ['"Thanks, all"', '"In memory of Joe, with love"', '"For Zoë, who said ""go on"""']

rng = random.Random(1)


def any_campaign():
    return rng.choices(CAMPAIGNS, cum_weights=POPULARITY)[0]


def any_amount():
    kind = rng.random()
    if kind < 0.7:
        return f"{rng.choice([5, 10, 10, 15, 20, 25, 25, 30, 50, 100, 200])}.00"
    return f"{rng.uniform(5, 200) if kind < 0.98 else 200 * rng.paretovariate(1.5):.2f}"


def giving_days():
    """A third of the donors give monthly for a while, and the rest once or about yearly."""
    kind = rng.random()
    if kind < 1 / 3:
        start = rng.randrange(-700, DAYS)
        days = [start + int(month * 30.44) for month in range(int(rng.expovariate(1 / 72)) + 3)]
    elif kind < 0.75:
        days = [rng.randrange(DAYS)]
    else:
        start = rng.randrange(-365, DAYS - 365)
        days = [start + 365 * year + rng.randrange(-20, 20) for year in range(rng.randrange(2, 7))]
    return [day for day in days if 0 <= day < DAYS]


givers = [[] for _ in range(DAYS)]
for number in range(int(sys.argv[1]) if len(sys.argv) > 1 else 2_000_000):
    name = f"{rng.choice(GIVEN)}.{rng.choice(FAMILY)}{number}@{rng.choice(HOSTS)}"
    donor = (name, any_campaign(), any_amount())
    for day in giving_days():
        givers[day].append(donor)

print("id,date,donor,campaign,type,amount,currency,note")
ids = itertools.count(1)
for day, donors in enumerate(givers):
    rng.shuffle(donors)
    today = str(FIRST_DAY + timedelta(day))
    for at, (name, campaign, amount) in enumerate(donors):
        second = at * 86_400 // len(donors)
        spelling = rng.random()
        name = "" if spelling < 0.005 else name.title() if spelling < 0.08 else name
        campaign = any_campaign() if rng.random() < 0.3 else campaign
        amount = any_amount() if rng.random() < 0.1 else amount
        kind = "refund" if rng.random() < 0.015 else "gift"
        note = rng.choice(NOTES) if rng.random() < 0.035 else ""
        sys.stdout.write(f"{next(ids)},{today}T{second // 3600:02}:{second // 60 % 60:02}:{second % 60:02}Z,"
                         f"{name},{campaign},{kind},{amount},GBP,{note}\n")
