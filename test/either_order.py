#!/usr/bin/env python3
"""Draws fleets and drops, and reports them in both orders. The leads and the server's work have to agree."""
import math, random, resource, time

from crews import address_of, call, drop, join, serving, upload, wait_for_drift

MINUTES = 3000
T = int(time.time()) - MINUTES * 60
SEAS = [(0.9, -141), (-0.1, 179.9), (-45, 100), (30, -40)]


def draw_log(rng, sea, miles_off, knots):
    """A ship circles that far from the drops, so it passes some bottles or none."""
    lat, lon = sea
    radius, bearing = miles_off * rng.uniform(1, 1.2), rng.uniform(0, math.tau)

    def fix(minute):
        angle = bearing + knots * minute / 60 / radius
        return (T + minute * 60, lat + radius * math.cos(angle) / 60,
                lon + radius * math.sin(angle) / 60 / math.cos(math.radians(lat)))

    return [fix(minute) for minute in range(0, MINUTES, rng.choice([1, 1, 2]))]


def draw_game(seed):
    rng = random.Random(seed)
    seas = rng.sample(SEAS, rng.choice([1, 2]))
    miles_off, knots = rng.choice([10, 30, 45, 60]), rng.choice([0, 3, 20])
    logs = [draw_log(rng, rng.choice(seas), miles_off, knots) for _ in range(rng.choice([10, 30, 60]))]
    latest = rng.choice([60, MINUTES // 2])
    drops = [(T + minute * 60, *rng.choice(seas)) for minute in rng.choices(range(latest), k=300)]
    return logs, drops


def cpu_of_ended_servers():
    usage = resource.getrusage(resource.RUSAGE_CHILDREN)
    return usage.ru_utime + usage.ru_stime


def play(name, logs, drops, are_drops_first):
    """Returns who leads for each bottle and where, and the server's CPU time."""
    cpu_before = cpu_of_ended_servers()
    with serving(name, SEED="1"):
        tern, ships = join("Tern"), [join(f"ship{n}") for n in range(len(logs))]
        upload(tern, drops)

        def send_drops():
            return [drop(tern, at=at) for at, _, _ in drops]

        bottles = send_drops() if are_drops_first else []
        for ship, log in zip(ships, logs):
            upload(ship, log)
        bottles = bottles or send_drops()

        wait_for_drift(tern, 300, or_status="sighted")
        leads = {bottles.index(address_of(it)): (n, it["position"]) for n, ship in enumerate(ships)
                 for it in call(ship, "/sightings?limit=1000")["sightings"]}
    return leads, cpu_of_ended_servers() - cpu_before


for seed in range(5):
    logs, drops = draw_game(seed)
    leads, work = play(f"drops_first{seed}", logs, drops, True)
    late_leads, late_work = play(f"tracks_first{seed}", logs, drops, False)
    print(f"game {seed}: {len(logs)} ships, {len(leads)} leads, {work:.1f} s and {late_work:.1f} s", flush=True)
    assert late_leads == leads
    assert late_work < 2 * work + 1
