"""Writes coast.log, run.log and rev.log for a made-up bus's service day: python3 day.py [LAPS]

The bus is demo.py's, with a 60-2 wheel. It drives a lap of about 20 minutes, from stop to stop, and
54 laps make 18 hours. The sensor loses a few teeth in each lap.
"""
import math
import random
import sys

ORDER = [1, 5, 3, 6, 2, 4]
TEETH = 60
FIRING_TEETH = 2 * TEETH // len(ORDER)
LAP_CYCLES = 10_050

rng = random.Random(1)
EDGES = [rng.uniform(-0.006, 0.006) for _ in range(TEETH)]
WIDTHS = [1 + EDGES[tooth] - EDGES[tooth - 1] for tooth in range(TEETH)]
SINES = [max(math.sin(math.pi * (tooth + 0.5) / 15), 0) for tooth in range(FIRING_TEETH)]
PULSE = [sine / sum(SINES) for sine in SINES]
COASTING = (0, lambda energy: 10_000 + 6 * math.sqrt(energy))


def record(rpm, cycles):
    """Returns the lines of a log. Each cycle has a push, and a load that depends on the energy."""
    energy, clock, last_tick, lines = rpm**2, 0.0, 0, []
    for push, load in cycles:
        lines.append("M\n")
        for place, cylinder in enumerate(ORDER):
            gain = push * strength(cylinder, math.sqrt(energy))
            loss = load(energy) / FIRING_TEETH
            for tooth, part in enumerate(PULSE, place * FIRING_TEETH):
                energy += gain * part - loss
                clock += 60e6 / TEETH * WIDTHS[tooth % TEETH] / math.sqrt(energy)
                if tooth % TEETH in (37, 38):
                    continue
                tick = int(clock * 10 + rng.gauss(0, 0.5))  # A 10 MHz timer.
                lines.append(f"{(tick - last_tick) / 10}\n")
                last_tick = tick
    return lines


def strength(cylinder, rpm):
    if cylinder == 4 and rpm > 1200 and rng.random() < 0.03:
        return 0
    return 0.75 if cylinder == 3 else 1


def ramp(from_rpm, to_rpm, cycles, push):
    for cycle in range(cycles):
        wanted = (from_rpm + (to_rpm - from_rpm) * cycle / cycles) ** 2
        yield push, lambda energy: 0.96 * push + 0.05 * (energy - wanted)


def lap():
    done = 0
    while done < LAP_CYCLES - 1100:
        cruise = rng.uniform(1100, 1500)
        legs = [(700, 700, rng.randint(80, 300), 18_000), (700, 1700, 60, 70_000)]
        legs += [(1700, 1150, 8, 0), (1150, 1700, 60, 70_000), (1700, cruise, 15, 20_000)]
        legs += [(cruise, cruise, rng.randint(100, 450), 40_000), (cruise, 700, 70, 0)]
        for leg in legs:
            yield from ramp(*leg)
            done += leg[2]
    yield from ramp(700, 700, LAP_CYCLES - done, 18_000)


def lose_teeth(lines):
    lines = list(lines)
    for _ in range(6):
        at = rng.randrange(len(lines) - 1)
        if "M\n" not in lines[at : at + 2]:
            lines[at : at + 2] = [f"{float(lines[at]) + float(lines[at + 1]):.1f}\n"]
    return lines


with open("coast.log", "w") as log:
    log.writelines(record(2200, [COASTING] * 36))
    log.write("M\n")

lines = record(700, lap())
with open("run.log", "w") as log:
    for _ in range(int(sys.argv[1]) if sys.argv[1:] else 54):
        log.write("".join(lose_teeth(lines)))
    log.write("M\n")

idle = list(ramp(700, 700, 30, 14_000))
with open("rev.log", "w") as log:
    log.writelines(record(700, idle + list(ramp(700, 2200, 30, 70_000)) + [COASTING] * 32 + idle))
    log.write("M\n")
