#!/usr/bin/env python3
"""Makes up weeks of diving, and compares the built program's report with what really happened."""
import math
import os
import random
import re
import subprocess
import tempfile
from dataclasses import dataclass, field
from datetime import datetime, timedelta

FIRST_DAY = datetime(2027, 1, 4)
HOURS = [7, 11, 15, 19]  # The same every day, so timing alone can't tell the days apart.
DAY = 86400


@dataclass
class Truth:
    dives: dict = field(default_factory=dict)  # (guest, site) -> the deepest sample
    bolts: set = field(default_factory=set)  # (guest, site)
    drifts: set = field(default_factory=set)  # (the first of two partners, site)
    irregular: set = field(default_factory=set)  # the sites that the roster lacks or mistimes
    doubtful: set = field(default_factory=set)  # (guest, site), where a watch has to be unmatched
    corrections: list = field(default_factory=list)  # a true row for each guest on each outing


def site_course(rng):
    """Returns the corners of a multilevel dive, as (seconds, meters), with a safety stop."""
    depth = rng.uniform(14, 32)
    corners = [(0, 0), (depth * 5, depth)]
    for share in (rng.uniform(0.6, 0.95), rng.uniform(0.6, 0.9), rng.uniform(0.6, 0.9)):
        leaves = corners[-1][0] + rng.uniform(400, 900)
        corners += [(leaves, depth), (leaves + 200, depth * share)]
        depth *= share
    stop = corners[-1][0] + 300
    return corners + [(stop, 5), (stop + 180, 5), (stop + 260, 0)]


def depth_on(corners, time):
    for (start, a), (end, b) in zip(corners, corners[1:]):
        if start <= time <= end:
            return a + (b - a) * (time - start) / (end - start)
    return 0


def diver_depths(rng, course, step, event):
    """Returns a depth for each step of one diver's dive. They wander a little from the course."""
    lag, phase, bias = rng.uniform(0, 15), rng.uniform(0, 6), rng.uniform(-0.5, 0.5)
    depths = []
    for time in range(0, int(course[-1][0]) + 90, step):
        depth = depth_on(course, time - lag)
        wander = bias + 0.5 * math.sin(time / 70 + phase) + rng.uniform(-0.08, 0.08)
        depth += wander * min(1, depth / 8)
        if event == "drift":
            depth += depth_on([(500, 0), (700, 9), (1000, 9), (1400, 0)], time)
        if event == "bolt":
            depth -= depth_on([(240, 0), (260, 8), (290, 8), (320, 0)], time)
        depths.append(round(depth, 1))
    return depths


def tells_another_story(dives, listed):
    """Says whether a wrong watch's own times fill as many of the listed outings as its dives do.

    Both map a site to a time: the dive's by the watch, and the outing's on the roster.
    """
    leeway = timedelta(minutes=30)
    due = {
        site: other
        for site, shown in dives.items()
        for other, planned in listed.items()
        if abs(shown - planned) <= leeway
    }
    is_moved = any(site != other for site, other in due.items())
    return is_moved and len(due) >= len(dives.keys() & listed.keys())


def make_trip(rng, folder, pair_count, steps, skip_chance, sloppiness, misreading):
    """With the chance `sloppiness` each, an outing is left off the roster, or is 90 minutes late.

    Unless `misreading` is None, each recording ends with a boat time, up to that many seconds out.
    """
    truth = Truth()
    pairs = [(f"A{n}", f"B{n}") for n in range(pair_count)]
    guests = [guest for pair in pairs for guest in pair]
    outings = [(day, hour) for day in range(7) for hour in HOURS]

    def wrong_clock():
        return rng.choice([0, 3600, -4 * 3600, DAY, -DAY, -9000 * DAY]) + rng.randint(-600, 600)

    offset = {guest: wrong_clock() for guest in guests}
    step = {guest: rng.choice(steps) for guest in guests}
    reset = {guest: rng.randrange(5 * len(outings)) for guest in guests}
    day_off = {pair: rng.choice([0, 6, None, None, None]) for pair in pairs}
    rows = {guest: ["time,depth_m,clock"] for guest in guests}
    roster = ["start,site,divers"]
    listed, watches = {}, {(guest, resets): {} for guest in guests for resets in (0, 1)}

    for number, (day, hour) in enumerate(outings):
        site, planned = f"Site{number}", FIRST_DAY + timedelta(days=day, hours=hour)
        course, delay = site_course(rng), rng.randint(-300, 900)
        is_listed, is_late = rng.random() >= sloppiness, rng.random() < sloppiness
        if not is_listed or is_late:
            truth.irregular.add(site)
        if is_listed:
            listed[site] = planned
        delay += 5400 * is_late
        for pair in pairs:
            if is_listed:
                roster.append(f"{planned:%Y-%m-%d %H:%M},{site},{' + '.join(pair)}")
            start = planned + timedelta(seconds=delay + rng.randint(0, 300))
            pace, scale = rng.uniform(0.92, 1.08), rng.uniform(0.9, 1.1)
            team_course = [(time * pace, depth * scale) for time, depth in course]
            divers = [g for g in pair if day != day_off[pair] and rng.random() > skip_chance]
            event = rng.choice(["drift", "bolt"] + [None] * 18) if len(divers) == 2 else None
            if event == "drift":
                truth.drifts.add((pair[0], site))
            if event == "bolt":
                truth.bolts.add((pair[1], site))

            for guest in pair:
                if reset[guest] == number:
                    rows[guest].append(",,reset")
                    offset[guest] = wrong_clock()
                under_water = start + timedelta(seconds=offset[guest] + 300)
                dive, resets = under_water, int(reset[guest] <= number)
                if guest not in divers:
                    dive, resets = "sat out", ""
                truth.corrections.append(f"{guest},{dive},{planned},{resets}")
            for guest in divers:
                own_event = event if guest == pair[1] else None
                depths = diver_depths(rng, team_course, step[guest], own_event)
                truth.dives[guest, site] = max(depths)
                shown = start + timedelta(seconds=offset[guest])
                watches[guest, int(reset[guest] <= number)][site] = shown
                for at, depth in enumerate(depths):
                    shown = start + timedelta(seconds=offset[guest] + at * step[guest])
                    rows[guest].append(f"{shown},{depth},")

    for (guest, resets), dives in watches.items():
        has_boat_time = misreading is not None and resets == int(reset[guest] < len(outings))
        if not has_boat_time and tells_another_story(dives, listed):
            truth.doubtful |= {(guest, site) for site in dives}

    if misreading is not None:
        evening = FIRST_DAY + timedelta(days=7)
        for guest in guests:
            shown = evening + timedelta(seconds=offset[guest] + rng.randint(0, misreading))
            rows[guest].append(f"{shown},,{evening}")

    files = []
    for name, lines in [("roster", roster), *rows.items()]:
        files.append(os.path.join(folder, name + ".csv"))
        with open(files[-1], "w") as file:
            file.write("\n".join(lines) + "\n")
    return truth, files


def check(truth, report):
    """Returns how many dives were matched. Any that wasn't has to be listed as unmatched."""
    logbooks, review = report.split("FOR THE GUIDES\n")
    matched, unmatched = {}, 0
    for page in logbooks.split("\n\n")[1:]:
        guest = page.split(":")[0]
        for site, deepest in re.findall(r"\d:\d\d  (Site\d+) .*? min +([\d.]+) m", page):
            matched[guest, site] = float(deepest)
        unmatched += len(re.findall(r"\d:\d\d +(?:1 h )?\d+ min", page))
        unmatched += page.count("(not on the roster)")

    wrong = [key for key, deepest in matched.items() if truth.dives.get(key) != deepest]
    assert not wrong, f"these dives are on the wrong outings: {wrong}"
    assert not truth.doubtful & matched.keys(), "a watch was matched against its own times"
    assert len(matched) + unmatched == len(truth.dives), "a dive was lost, or listed twice"

    ascents, drifts = review.split("\n\n")[:2]
    noted = {(guest, site) for site, guest in re.findall(r"(Site\d+) +(\w+)", ascents)}
    assert noted == truth.bolts & matched.keys(), f"the ascents are wrong: {noted ^ truth.bolts}"
    assert ascents.count("at up to") == len(truth.bolts), "an ascent was lost"

    noted = {(guest, site) for site, guest in re.findall(r"(Site\d+) +(\w+)", drifts)}
    expected = {
        (guest, site)
        for guest, site in truth.drifts
        if (guest, site) in matched and ("B" + guest[1:], site) in matched
    }
    assert noted == expected, f"the drifts are wrong: {noted ^ expected}"
    return len(matched)


def check_page(guest, page, report):
    """Pairs never change here, so they're partners on every outing that neither sat out."""
    parts, own = report.split("\n\n"), page.split("\n\n")
    logbook = [part for part in parts if part.startswith(f"{guest}: ")]
    assert own[:-4] == ["LOGBOOKS", *logbook, "FOR THE GUIDES"], f"{guest}'s logbook is wrong"
    for whole, part in zip(parts[-4:], own[-4:]):
        heading, *rows = whole.splitlines()
        concerns = rf"\b{guest}\b"
        if heading.startswith("Not compared"):
            concerns += rf"|(Site\d+|every outing) +[AB]{guest[1:]}\b(?! +no partner dived)"
        kept = [row for row in rows if re.search(concerns, row)] or ["none"]
        if any("not matched" in row for row in kept):
            kept.append(rows[-1])
        expected = [row.split() for row in [heading, *kept]]
        assert [row.split() for row in part.splitlines()] == expected, f"{guest}: {heading}"


def try_trip(seed, pair_count, steps, skip_chance, sloppiness=0, misreading=None, corrected=0):
    """The operator writes each of the true corrections with the chance `corrected`."""
    print(f"seed {seed}, {pair_count} pairs, skipping {skip_chance}:", end=" ", flush=True)
    with tempfile.TemporaryDirectory(dir=".") as folder:
        rng = random.Random(seed)
        truth, files = make_trip(
            rng, folder, pair_count, steps, skip_chance, sloppiness, misreading
        )
        if corrected:
            truth.doubtful.clear()
            rows = [row for row in truth.corrections if rng.random() < corrected]
            rng.shuffle(rows)
            files += ["--corrections", os.path.join(folder, "fixes.csv")]
            with open(files[-1], "w") as file:
                file.write("\n".join(["name,dive,outing,reset", *rows]) + "\n")
        command = [os.environ["PROGRAM"], *files]
        report = subprocess.check_output(command, text=True)
        guest = f"{rng.choice('AB')}{rng.randrange(pair_count)}"
        check_page(guest, subprocess.check_output([*command, "--guest", guest], text=True), report)
    count = check(truth, report)
    regular = sum(site not in truth.irregular for _, site in truth.dives.keys() - truth.doubtful)
    print(f"{count} of {regular} dives matched")
    return count / regular if regular else 0


if __name__ == "__main__":
    # A full boat, with some computers that record every second.
    assert try_trip(0, 15, [1, 2, 10, 20], 0.1) > 0.95

    # Small parties that skip a lot leave little to go by. Declining is fine, but a guess isn't.
    for seed in range(1, 13):
        try_trip(seed, 1 + seed % 3, [10, 20], [0.1, 0.4, 0.7, 0.85][seed % 4])

    # A roster with mistakes in it can make a shifted week fit better than the true one.
    shares = [
        try_trip(seed, 3 + seed % 4, [10, 20], [0.1, 0.4][seed % 2], sloppiness=0.08)
        for seed in range(13, 34)
    ]
    assert sum(shares) > len(shares) / 2

    # Boat times that were rounded, or misread by some minutes, mustn't put partners apart.
    for seed in range(34, 40):
        assert try_trip(seed, 3, [10, 20], 0.1, misreading=[59, 240][seed % 2]) > 0.95

    # True corrections are never refused or misleading, and all of them leave nothing unmatched.
    assert try_trip(40, 20, [10, 20], 0.4, corrected=1) == 1
    for seed in range(41, 53):
        try_trip(seed, 1 + seed % 3, [10, 20], [0.4, 0.85][seed % 2], corrected=0.1)
