#!/usr/bin/env python3
"""Runs the built program on large days, and checks the rules on the text that it prints."""
import collections
import json
import os
import random
import re
import subprocess

SANITATION = 15
Pet = collections.namedtuple("Pet", "kind arrival pickup work avoids is_contagious groomer")
ACTIVITY_OF_PREFIX = {"T": "bath", "D": "dry", "G": "table", "K": "wait"}
SPELLINGS = ["{}", "{} (large)", "Old  {}", "{}s", "mixed; {}", "{}/rescue"]


def clock(minute):
    return f"{minute // 60:02}:{minute % 60:02}"


def minute_of(text):
    return int(text[:2]) * 60 + int(text[3:5])


def write_staff(groomer_count):
    """Returns the work that each groomer is on shift for, as pairs of an activity and a minute."""
    duties = collections.defaultdict(set)
    with open("staff.csv", "w") as file:
        print("groomer,start,end,does", file=file)
        for number in range(groomer_count):
            lunch = 11 * 60 + 30 * (number % 5)
            does = {1: "bath", 2: "table"}.get(number % 8, "")
            for start, end in [(lunch + 30, 18 * 60), (8 * 60, lunch)]:
                print(f"Groomer{number}", clock(start), clock(end), does, sep=",", file=file)
                for activity in [does] if does else ["bath", "table"]:
                    duties[f"Groomer{number}"] |= {(activity, now) for now in range(start, end)}
    return duties


def write_day(pet_count, wings):
    rooms = []
    for wing in range(wings):
        kennels = [f"K{n}" for n in range(6)]
        rooms += [
            {"name": f"Wash{wing}", "tubs": ["T1", "T2"], "dryers": ["D1", "D2"]},
            {"name": f"Style{wing}", "tables": ["G1", "G2"], "kennels": kennels},
            {"name": f"Quiet{wing}", "tubs": ["T1"], "dryers": ["D1"], "tables": ["G1"]},
            {"name": f"Back{wing}", "kennels": kennels},
        ]
    with open("salon.json", "w") as file:
        json.dump({"sanitation_minutes": SANITATION, "rooms": rooms}, file)

    rng = random.Random(pet_count)
    pets = {}
    with open("day.csv", "w") as file:
        print("pet,kind,arrival,pickup,bath,dry,table,avoids,contagious,groomer", file=file)
        for number in range(pet_count):
            kind = "cat" if rng.random() < 0.2 else "dog"
            avoids = "dog" if kind == "cat" else f"P{rng.randrange(pet_count)}"
            arrival = rng.randrange(8 * 60, 16 * 60, 5)
            work = [rng.choice([10, 20, 30]), rng.choice([10, 25]), rng.choice([0, 15, 45])]
            pickup = arrival + sum(work) + rng.randrange(0, 120, 5)
            groomer = f"Groomer{2 + number // 10 % 6}" if number % 10 == 0 else ""
            pet = Pet(kind, arrival, pickup, work, avoids, rng.random() < 0.1, groomer)
            pets[f"P{number}"] = pet
            illness = "ringworm" if pet.is_contagious else ""
            spelled = SPELLINGS[number % len(SPELLINGS)].format(kind)
            print(f"P{number}", spelled, clock(arrival), clock(pickup), *work, avoids, illness,
                  groomer, sep=",", file=file)
    return pets


def parse_sections(output):
    """Returns each section's entries, as pairs of a heading and its lines."""
    parts = re.split(r"\n== (.*) ==\n\n", output)
    return {
        title: [(entry.splitlines()[0], entry.splitlines()[1:]) for entry in body.split("\n\n")]
        for title, body in zip(parts[1::2], parts[2::2])
    }


def parse_row(row):
    span, *cells = re.split(r"  +", row.strip())
    return (minute_of(span[:5]), minute_of(span[6:]), *cells)


def check_visits(pets, entries):
    """Returns each station's stays, as (start, end, pet)."""
    stays = collections.defaultdict(list)
    for heading, rows in entries:
        name = heading.split(",")[0]
        now, done = pets[name].arrival, []
        for start, end, activity, place in map(parse_row, rows):
            station = place.partition(" with ")[0]
            assert start == now < end and ACTIVITY_OF_PREFIX[station[0]] == activity, name
            now = end
            stays[station].append((start, end, name))
            if activity != "wait":
                done.append((activity, end - start))
        booked = [stage for stage in zip(["bath", "dry", "table"], pets[name].work) if stage[1]]
        assert now == pets[name].pickup and done == booked, name
    return stays


def check_stations(pets, stays, entries):
    assert set(stays) <= {station for station, _ in entries}
    for station, lines in entries:
        rows = [] if lines == ["  free all day"] else list(map(parse_row, lines))
        assert [row for row in rows if row[2] in pets] == sorted(stays[station]), station
        assert all(row[1] <= later[0] for row, later in zip(rows, rows[1:])), station
        for index, (_, end, name) in enumerate(rows):
            if name in pets and pets[name].is_contagious:
                if rows[index + 1][2] == f"KEEP EMPTY for {name}":
                    assert rows[index + 2][2] == name, station
                else:
                    assert rows[index + 1] == (end, end + SANITATION, f"SANITIZE after {name}")


def check_rooms(pets, stays):
    present = collections.defaultdict(set)
    for station, its_stays in stays.items():
        for start, end, name in its_stays:
            for minute in range(start, end):
                present[station.split()[1], minute].add(name)
    for place, names in present.items():
        for name in names:
            for other in names - {name}:
                assert pets[name].avoids not in (other, pets[other].kind), (place, name, other)


def check_groomers(pets, duties, booked, entries):
    work = collections.defaultdict(list)
    for heading, rows in booked:
        name = heading.split(",")[0]
        for start, end, activity, place in map(parse_row, rows):
            station, _, groomer = place.partition(" with ")
            assert bool(groomer) == (activity in ("bath", "table")), name
            if groomer:
                assert all((activity, now) in duties[groomer] for now in range(start, end)), name
                assert activity == "bath" or pets[name].groomer in ("", groomer), name
                work[groomer].append((start, end, name, station))

    assert [heading.split(",")[0] for heading, _ in entries] == list(duties)
    for groomer, (_, lines) in zip(duties, entries):
        stages = sorted(work[groomer])
        for (_, end, name, _), (start, _, next_name, _) in zip(stages, stages[1:]):
            must_wash = pets[name].is_contagious and next_name != name
            assert end + (SANITATION if must_wash else 0) <= start, (groomer, name)
        printed = [parse_row(line) for line in lines if ", " in line]
        assert printed == [(start, end, f"{name}, {at}") for start, end, name, at in stages], groomer


def check_cancelling(pets, duties, command, booked_before):
    names = set(list(pets)[::7])
    options = [f"--cancel={name}" for name in sorted(names)]
    run = subprocess.run(command + options, capture_output=True, text=True)
    assert run.returncode == 1 and not run.stderr, run.stderr

    sections = parse_sections(run.stdout)
    cancelled, booked, left_off = sections["Cancelled"], sections["By pet"], sections["Left off"]
    assert {heading.split(",")[0] for heading, _ in cancelled} == names
    assert names.isdisjoint(re.findall(r"P\d+", run.stdout.partition("== Left off ==")[2]))
    listed = [heading.split(",")[0] for heading, _ in cancelled + booked + left_off]
    assert sorted(listed) == sorted(pets)
    for heading, rows in booked_before:
        assert heading.split(",")[0] in names or (heading, rows) in booked, heading
    had_a_place = {heading for heading, _ in booked_before}
    let_in = [(heading, []) for heading, _ in booked if heading not in had_a_place]
    assert sections.get("Booked after a cancellation", []) == let_in

    stays = check_visits(pets, booked)
    check_stations(pets, stays, sections["By station"])
    check_rooms(pets, stays)
    check_groomers(pets, duties, booked, sections["By groomer"])


def check_day(pet_count, wings, at_least, *options, groomer_count=0):
    pets = write_day(pet_count, wings)
    if groomer_count:
        duties = write_staff(groomer_count)
        options += ("--staff", "staff.csv")
    command = [os.environ["PROGRAM"], "salon.json", "day.csv", *options]
    with subprocess.Popen(command, stdout=subprocess.PIPE, text=True) as reprint:
        run = subprocess.run(command, capture_output=True, text=True)
        assert run.returncode == 1 and not run.stderr, run.stderr
        assert reprint.stdout.read() == run.stdout

    sections = parse_sections(run.stdout)
    booked, left_off = sections["By pet"], sections["Left off"]
    print(run.stdout.splitlines()[0])
    assert len(booked) >= at_least
    assert sorted(heading.split(",")[0] for heading, _ in booked + left_off) == sorted(pets)
    for heading, lines in left_off:
        if groomer_count and lines[0].startswith("  Nobody who may do its work"):
            # The others cover each break, so this pet has to have asked for someone.
            assert pets[heading.split(",")[0]].groomer, heading
            continue
        assert lines[0] == "  It would fit, except that:" and lines[1][2].isdigit(), heading

    stays = check_visits(pets, booked)
    check_stations(pets, stays, sections["By station"])
    check_rooms(pets, stays)
    if groomer_count:
        check_groomers(pets, duties, booked, sections["By groomer"])
        check_cancelling(pets, duties, command, booked)
    else:
        assert " with Groomer" not in run.stdout and "By groomer" not in sections


check_day(80, 1, 60)
check_day(1000, 10, 740, "--tries", "2000")
check_day(80, 1, 58, groomer_count=8)
check_day(1000, 10, 720, "--tries", "2000", groomer_count=80)
