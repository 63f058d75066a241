#!/usr/bin/env python3
"""Reads the printed charts as a suspicious resident would, and checks them against the rules.

It shares no code with the program, $PROGRAM, and counts for itself from one year to the next.
"""
import calendar
import collections
import datetime
import json
import os
import pathlib
import random
import re
import subprocess

WEEKDAYS = [name.lower() for name in calendar.day_name]
CELL = re.compile(r"\(closed(?:: (?P<loser>\w+))?\)|(?:\(free\)|(?P<holder>\w+))(?P<star> \*)?(?P<plus> \+)?")


def parity(date):
    return "odd" if date.isocalendar().week % 2 else "even"


def touches(when, date, hours):
    dates = when.get("dates", str(date)).split("..")
    start, end = when.get("hours", hours).split("-")
    return (
        dates[0] <= str(date) <= dates[-1]
        and when.get("weeks", parity(date)) == parity(date)
        and WEEKDAYS[date.weekday()] in when.get("days", WEEKDAYS)
        and max(start, hours[:5]) < min(end, hours[6:])
    )


def can_take(household, date, hours):
    ruled_out = any(touches(when, date, hours) for when in household.get("never", []))
    return household.get("weeks", parity(date)) == parity(date) and not ruled_out


def is_regular(household, date, hours):
    return any(touches(when, date, hours) for when in household.get("regular", []))


def read_chart(report, year):
    """Yields each date with its cells, by their hours, in the order that they're printed."""
    for month, block in enumerate(report.split("\n\n")[2:14], 1):
        title, header, *rows = block.splitlines()
        assert title == f"{calendar.month_name[month]} {year}"
        assert len(rows) == calendar.monthrange(year, month)[1]
        for day, row in enumerate(rows, 1):
            date = datetime.date(year, month, day)
            week = date.isocalendar().week if day == 1 or date.weekday() == 0 else ""
            assert row.startswith(f"{week:>4}  {date:%a} {day:>2}"), row
            yield date, {hours[0]: row[hours.start():].split("  ")[0] for hours in re.finditer(r"\S+-\S+", header)}


def audit_regulars(line, date, session, name, is_closed, counts):
    """Whoever has or loses the session is a regular, if there's one that rule 3 in NOTES.md lets have it."""
    if session["popular"]:
        popular = {each["name"]: counts[each["name"], True] for each in line}
        turns = {who: count["had"] + is_closed * (count["lost"] - count["made up"]) for who, count in popular.items()}
        fewest = min(turns.values())
        line = [each for each in line if turns[each["name"]] == fewest]
    regulars = [each for each in line if is_regular(each, date, session["hours"])]
    assert name in [each["name"] for each in regulars or line], (date, session, name)


def audit_session(building, date, session, text, counts):
    hours, is_popular = session["hours"], session["popular"]
    line = [each for each in building["households"] if can_take(each, date, hours)]
    eligible = [each["name"] for each in line]
    is_closed = any(touches(closure, date, hours) for closure in building["closures"])
    cell = CELL.fullmatch(text)
    name = cell["holder"] or cell["loser"]
    assert text.startswith("(closed") == is_closed, (date, text)
    assert bool(cell["star"]) == (is_popular and not is_closed), (date, text)
    assert (name in eligible) if eligible else (name is None), (date, text)
    if name and any("regular" in each for each in line):
        audit_regulars(line, date, session, name, is_closed, counts)

    count = counts[name, is_popular]
    if cell["loser"]:
        count["lost"] += 1
    if cell["holder"]:
        if is_popular:
            assert count["had"] == min(counts[other, True]["had"] for other in eligible), (date, text)
        assert bool(cell["plus"]) == (count["lost"] > count["made up"]), (date, text)
        count["had"] += 1
        count["made up"] += bool(cell["plus"])


def audit_tallies(report, names, before, after):
    for is_popular, block in zip([True, False], report.split("\n\n")[14:], strict=True):
        for name, row in zip(names, block.splitlines()[2:], strict=True):
            old, new = before[name, is_popular], after[name, is_popular]
            year = new - old
            numbers = [old["had"], year["had"], new["had"], year["lost"], year["made up"], new["lost"] - new["made up"]]
            assert row.split() == [name, *map(str, numbers)], row


def copy_of(counts):
    return collections.defaultdict(collections.Counter, {key: count.copy() for key, count in counts.items()})


def copy_tally(counts, name, source, owner):
    for is_popular in [True, False]:
        counts[name, is_popular] = source[owner, is_popular].copy()


def move_in(building, known, last_year, counts):
    """Starts those that weren't there last year, and returns those that the caretaker must be warned of."""
    carried, from_zero, from_old = copy_of(counts), set(), set()
    for household in building["households"]:
        name = household["name"]
        if name in last_year:
            continue
        like = household.get("starts_like", name)
        copy_tally(counts, name, carried, like)
        if like not in last_year:
            (from_old if like in known else from_zero).add(name)
    return from_zero, from_old


def shortfalls(building, report, year):
    """Returns the listed households with no session, and the others that miss an ordinary one."""
    cells = [(date, session, CELL.fullmatch(text)["holder"]) for date, session, text in sessions_on(building, report, year) if not text.startswith("(closed")]
    ordinary = [cell for cell in cells if not cell[1]["popular"]]
    listed = {household["name"]: household for household in building["households"]}
    no_session = listed.keys() - {holder for _, _, holder in cells}
    only_popular = listed.keys() - no_session - {holder for _, _, holder in ordinary}
    no_ordinary = {name for name in only_popular if any(can_take(listed[name], date, session["hours"]) for date, session, _ in ordinary)}
    return {"no_session": no_session, "no_ordinary": no_ordinary}


# What follows the household's name in each kind of warning.
WARNINGS = {
    "from_zero": r"has no tally.*\n.*starts_like",
    "from_old": r"opens with the old tally.*\n.*starts_like",
    "from_stale": r"has a stale tally.*\n.*level, set its starts_like",
    "keeps_stale": r"has a stale tally.*\n.*new name.*starts_like",
    "no_session": r"gets no session",
    "no_ordinary": r"gets no ordinary session",
}


def audit_warnings(errors, **names_by_kind):
    for kind, names in names_by_kind.items():
        warning = re.compile(rf"laundry-rota: (\S+) {WARNINGS[kind]}.*\n")
        assert sorted(name.strip('"') for name in warning.findall(errors)) == sorted(names), (kind, names, errors)
        errors = warning.sub("", errors)
    assert errors == "", errors


def run(building, year, *options):
    with open("building.json", "w") as file:
        json.dump(building, file)
    command = [os.environ["PROGRAM"], "building.json", str(year), *options, "--save", f"{year}.json"]
    return subprocess.run(command, capture_output=True, encoding="utf-8")


def amend(building, year, until):
    return run(building, year, "--amend", f"{year}.json", "--keep-until", str(until))


def sessions_on(building, report, year):
    """Yields each date, session and cell, in the order that they're printed."""
    for date, cells in read_chart(report, year):
        for session in building["sessions"]:
            if WEEKDAYS[date.weekday()] in session["days"]:
                yield date, session, cells.pop(session["hours"])
        assert not any(cells.values()), (date, cells)


# A year as it stands on the door. `names` is the order of its tables, and `added` came by amendment.
Door = collections.namedtuple("Door", "report names listed added opening closing")

# What a year was dealt from: the counts, who had a tally, and who was there the year before.
Carried = collections.namedtuple("Carried", "counts known last_year")

# The part of a chart that an amendment keeps: what its cells have to say now, each holder with the date
# and hours, the last date that names each household, and the tallies as they stand at its end.
Kept = collections.namedtuple("Kept", "cells held last_named standing")


def keep_session(building, date, session, text, counts):
    """Returns what the cell has to say now, and its holder if the room is open."""
    cell, is_popular = CELL.fullmatch(text), session["popular"]
    name, star = cell["holder"] or cell["loser"], " *" * is_popular
    is_closed = any(touches(closure, date, session["hours"]) for closure in building["closures"])
    if name is None:
        return "(closed)" if is_closed else f"(free){star}", None
    count = counts[name, is_popular]
    if is_closed:
        count["lost"] += 1
        return f"(closed: {name})", None
    makes_up = bool(cell["plus"]) and count["lost"] > count["made up"]
    count["had"] += 1
    count["made up"] += makes_up
    return name + star + " +" * makes_up, name


def audit_refusal(building, year, until):
    """Returns the message of an amendment that has to be refused."""
    saved = pathlib.Path(f"{year}.json").read_bytes()
    result = amend(building, year, until)
    assert (result.returncode, result.stdout) == (1, "") and pathlib.Path(f"{year}.json").read_bytes() == saved
    return result.stderr


def audit_moves(building, year, until, door):
    """Returns the date to keep until, which is the refusal's if `until` would bring a move forward."""
    out = set(door.names) - door.listed - {household["name"] for household in building["households"]}
    at_risk = [
        (date, session["hours"], name)
        for date, session, text in sessions_on(building, door.report, year)
        for name in CELL.fullmatch(text).group("holder", "loser")
        if date > until and name in out
    ]
    if not at_risk:
        return until
    date, _, name = max(at_risk)
    message = audit_refusal(building, year, until).replace('"', "")
    assert f"took out {name}," in message and f"keep until {date} or later" in message, message
    return date


def replay_kept(building, year, until, door):
    kept = Kept(cells=[], held=[], last_named={}, standing=copy_of(door.opening))
    for date, session, text in sessions_on(building, door.report, year):
        if date <= until:
            cell, holder = keep_session(building, date, session, text, kept.standing)
            kept.cells.append(cell)
            kept.held.append((holder, date, session["hours"]))
            kept.last_named.update(dict.fromkeys(CELL.fullmatch(text).group("holder", "loser"), date))
    return kept


def tally_owner(household, on_chart, carried):
    """Returns whose tally a listed household goes on from. There may be no such tally."""
    name = household["name"]
    like = household.get("starts_like", name)
    if name in on_chart:
        return name
    return name if like not in on_chart and name in carried.last_year else like


def must_be_refused(listed, kept, owners, has_tally):
    rules_out_kept = any(holder in listed and not can_take(listed[holder], date, hours) for holder, date, hours in kept.held)
    starts_like_nobody = any("starts_like" in listed[name] and owner not in has_tally for name, owner in owners.items())
    return rules_out_kept or starts_like_nobody


def tally_warnings(owners, on_chart, carried, up_to_date):
    """Returns the households that the caretaker must be warned of, by the kind of warning."""
    warned = {"from_zero": set(), "from_old": set(), "from_stale": set(), "keeps_stale": set()}
    for name, owner in owners.items():
        if owner not in on_chart and owner not in carried.last_year:
            warned["from_old" if owner in carried.known else "from_zero"].add(name)
        elif owner not in up_to_date:
            warned["keeps_stale" if name in on_chart else "from_stale"].add(name)
    return warned


def tallies_with_newcomers(tallies, owners, on_chart, kept, carried):
    """Returns the carried tallies, with `tallies` for those on the chart, and its owner's for each newcomer."""
    result = copy_of(carried.counts)
    for name in on_chart:
        copy_tally(result, name, tallies, name)
    for name in owners.keys() - on_chart:
        copy_tally(result, name, kept.standing if owners[name] in on_chart else carried.counts, owners[name])
    return result


def audit_amended_chart(building, year, until, report, kept, counts):
    """Checks the kept cells and the rest. `counts` goes from the end of `until` to the end of the year."""
    assert report.splitlines()[1] == f"Amended, and kept until {until}"
    cells = list(sessions_on(building, report, year))
    assert [text for _, _, text in cells[:len(kept.cells)]] == kept.cells
    for date, session, text in cells[len(kept.cells):]:
        audit_session(building, date, session, text, counts)


def audit_amendment(building, year, until, door, carried):
    """Amends the chart, and returns the new one, or the same one if that had to be refused."""
    until = audit_moves(building, year, until, door)
    listed = {household["name"]: household for household in building["households"]}
    kept = replay_kept(building, year, until, door)
    on_chart = [name for name in door.names if name in kept.last_named or name not in door.added]
    owners = {name: tally_owner(household, on_chart, carried) for name, household in listed.items()}
    if must_be_refused(listed, kept, owners, has_tally=carried.known.union(on_chart)):
        audit_refusal(building, year, until)
        return door

    result = amend(building, year, until)
    assert result.returncode == 0, result.stderr
    up_to_date = door.listed | {name for name, date in kept.last_named.items() if (until - date).days < 28}
    audit_warnings(result.stderr, **tally_warnings(owners, on_chart, carried, up_to_date), **shortfalls(building, result.stdout, year))

    opening = tallies_with_newcomers(door.opening, owners, on_chart, kept, carried)
    closing = tallies_with_newcomers(kept.standing, owners, on_chart, kept, carried)
    audit_amended_chart(building, year, until, result.stdout, kept, closing)
    names = list(listed) + [name for name in on_chart if name not in listed]
    audit_tallies(result.stdout, names, opening, closing)
    added = {name for name in names if name in door.added or name not in on_chart}
    return Door(result.stdout, names, set(listed), added, opening, closing)


def audit_amendments(building, year, door, carried, everybody, times):
    """Amends the year again and again, and returns its last chart."""
    dates = [date for date, _ in read_chart(door.report, year)]
    fresh = door
    door = audit_amendment(building, year, random.choice(dates), door, carried)
    assert door.report.splitlines()[2:] == fresh.report.splitlines()[1:]

    for _ in range(times):
        households = [dict(household) for household in random.sample(everybody, len(everybody) - random.randint(0, 6))]
        for household in households[:5]:
            if random.random() < 0.4:
                household["starts_like"] = random.choice(door.names + [random.choice(everybody)["name"]])
            if random.random() < 0.1:
                household["never"] = [random_when([year])]
            if "regular" in household and random.random() < 0.4:
                household["regular"] = random_regular([year])
        closures = random.sample(building["closures"], len(building["closures"]) - 1) + [{**random_when([year]), "reason": "Leak"}]
        changed = {**building, "households": households, "closures": closures}
        until = random.choice([dates[0], dates[-1], *random.sample(dates, 6)])
        door = audit_amendment(changed, year, until, door, carried)
    return door


def audit(building, years, households_by_year=None, amendments=0):
    counts, known, last_year, carry = collections.defaultdict(collections.Counter), set(), set(), []
    everybody = building["households"]
    for year in years:
        if households_by_year:
            building["households"] = households_by_year[year]
        carried = Carried(copy_of(counts), set(known), last_year)
        from_zero, from_old = move_in(building, known, last_year, counts) if carry else (set(), set())
        last_year = {household["name"] for household in building["households"]}
        known |= last_year
        random.shuffle(building["households"])  # A tally has to follow the name.
        result = run(building, year, *carry)
        assert result.returncode == 0, result.stderr
        audit_warnings(result.stderr, from_zero=from_zero, from_old=from_old, **shortfalls(building, result.stdout, year))
        carry = ["--carry", f"{year}.json"]

        report, before = result.stdout, copy_of(counts)
        for date, session, text in sessions_on(building, report, year):
            audit_session(building, date, session, text, counts)
        names = [household["name"] for household in building["households"]]
        audit_tallies(report, names, before, counts)

        if amendments:
            door = audit_amendments(building, year, Door(report, names, set(names), set(), before, counts), carried, everybody, amendments)
            counts, known, last_year = door.closing, known | set(door.names), door.listed

    for year in years:
        os.remove(f"{year}.json")  # The next building starts afresh.


def random_when(years):
    first = datetime.date(random.choice(years), 1, 1) + datetime.timedelta(random.choice([-5, random.randrange(365)]))
    start = random.randrange(24)
    parts = {
        "dates": f"{first}..{first + datetime.timedelta(random.choice([0, 9, 90]))}",
        "weeks": random.choice(["odd", "even"]),
        "days": random.sample(WEEKDAYS, random.randint(1, 5)),
        "hours": f"{start:02}:30-{random.randint(start + 1, 24):02}:00",
    }
    return dict(random.sample(list(parts.items()), random.randint(1, 3)))


def random_regular(years):
    return [random_when(years) for _ in range(random.randrange(3))]


def random_building(household_count, session_length, years):
    sessions = []
    for start in range(0, 24, session_length):
        days, split = random.sample(WEEKDAYS, random.randint(5, 7)), random.randint(1, 4)
        hours = f"{start:02}:00-{start + session_length:02}:00"
        sessions.append({"hours": hours, "days": days[:split], "popular": True})
        sessions.append({"hours": hours, "days": days[split:], "popular": False})

    households = []
    for number in range(household_count):
        weeks = random.choice([{}, {}, {"weeks": "odd"}, {"weeks": "even"}])
        never = [random_when(years) for _ in range(random.randrange(3))]
        households.append({"name": f"Lägenhet{number}", "never": never, **weeks})

    closures = [{**random_when(years), "reason": "Repairs"} for _ in range(3)]
    return {"name": "Linden", "sessions": sessions, "closures": closures, "households": households}


def random_moves(households, years):
    """Any household may be away in any year, and start like any that has been there, or like itself."""
    moves, known = {}, []
    for year in years:
        moves[year] = [dict(household) for household in random.sample(households, random.randint(1, 4))]
        for household in moves[year]:
            if known and random.random() < 0.5:
                household["starts_like"] = random.choice(known)
        known += [household["name"] for household in moves[year]]
    return moves


THREE_YEARS = [2026, 2027, 2028]  # 2026 has 53 weeks, and 2028 is a leap year.


def closed_on_fridays(building):
    """The room closes every week, so some households leave while they're owed."""
    return {**building, "closures": building["closures"] + [{"days": ["friday"], "reason": "Cleaning"}]}


def buildings_of_every_size():
    for size in [1, 2, 3, 5, 7, 12, 20, 30]:
        audit(random_building(size, random.choice([3, 4, 6]), THREE_YEARS), THREE_YEARS)


def far_more_than_share_one_room():
    """There are 300 households, and sessions round the clock."""
    audit(random_building(300, 1, [2028]), [2028], amendments=1)


def each_way_to_move_in():
    """Berg is away for a year and comes back. Dahl starts from zero, Ek like Berg who has just left, and
    Farah like Chen who stays. In the last year, Ek and Farah go on from their own tallies."""
    berg, chen, dahl = {"name": "Berg", "weeks": "odd"}, {"name": "Chen"}, {"name": "Dahl"}
    ek, farah = {"name": "Ek", "starts_like": "Berg"}, {"name": "Farah", "starts_like": "Chen"}
    moves = {2026: [berg, chen], 2027: [chen, dahl, ek, farah], 2028: [berg, chen, dahl, ek, farah]}
    audit(random_building(0, 4, THREE_YEARS), THREE_YEARS, moves)


def twelve_years_of_moves():
    years = range(2026, 2038)
    for _ in range(4):
        building = closed_on_fridays(random_building(6, 6, years))
        audit(building, years, random_moves(building["households"], years))


def years_amended_again_and_again():
    """Each year is amended for moves, closures and wishes, before it's carried into the next."""
    years = range(2026, 2030)
    for _ in range(3):
        building = closed_on_fridays(random_building(7, 6, years))
        audit(building, years, random_moves(building["households"], years), amendments=6)


def regular_times():
    """Households often have the same ones, and amendments change them."""
    for size, session_length, years, amendments in [(7, 6, THREE_YEARS, 4), (12, 4, THREE_YEARS, 4), (300, 6, [2028], 0)]:
        building = closed_on_fridays(random_building(size, session_length, years))
        for household in building["households"]:
            household["regular"] = random_regular(years)
        audit(building, years, amendments=amendments)


random.seed(1)
buildings_of_every_size()
far_more_than_share_one_room()
each_way_to_move_in()
twelve_years_of_moves()
years_amended_again_and_again()
regular_times()
