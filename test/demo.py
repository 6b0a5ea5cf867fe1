"""Writes rev.log, coast.log and run.log for a made-up bus: python3 demo.py [CYCLES]

It has 60 teeth and fires 1-5-3-6-2-4. Cylinder 3 pushes at 75%, and cylinder 4 misses every fifth
cycle above 1,400 rpm. Its pushes are half sines, unlike those of the program or of its other tests.
"""
import math
import random
import sys

ORDER = [1, 5, 3, 6, 2, 4]
TEETH = 60
FIRING_TEETH = 2 * TEETH // len(ORDER)
PUSH = 50_000  # What a healthy firing adds to the square of the rpm.

rng = random.Random(1)
EDGES = [rng.uniform(-0.006, 0.006) for _ in range(TEETH)]
WIDTHS = [1 + EDGES[tooth] - EDGES[tooth - 1] for tooth in range(TEETH)]
SINES = [max(math.sin(math.pi * (tooth + 0.5) / 15), 0) for tooth in range(FIRING_TEETH)]
PULSE = [sine / sum(SINES) for sine in SINES]


def write(name, cycles, rpm, push, load):
    energy, clock, last_tick = rpm**2, 0.0, 0
    with open(name, "w") as log:
        for cycle in range(cycles):
            log.write("M\n")
            for place, cylinder in enumerate(ORDER):
                gain = push(cycle, cylinder, math.sqrt(energy))
                loss = load(cycle, energy) / FIRING_TEETH
                for tooth, part in enumerate(PULSE, place * FIRING_TEETH):
                    energy += gain * part - loss
                    clock += 60e6 / TEETH * WIDTHS[tooth % TEETH] / math.sqrt(energy)
                    tick = int(clock * 10)  # A 10 MHz timer.
                    log.write(f"{(tick - last_tick) / 10}\n")
                    last_tick = tick
        log.write("M\n")


def faulty_push(cycle, cylinder, rpm):
    if cylinder == 4 and rpm > 1400 and cycle % 5 == 0:
        return 0
    return 0.75 * PUSH if cylinder == 3 else PUSH


def hilly_load(cycle, energy):
    wanted_rpm = 1250 - 400 * math.cos(cycle / 40)
    return PUSH + 0.05 * (energy - wanted_rpm**2)


def friction(_, energy):
    return 10_000 + 6 * math.sqrt(energy)


def governed_push(cycle, cylinder, rpm):
    wanted = (2200 if 40 <= cycle < 90 else 700) ** 2
    fuel = (friction(cycle, wanted) + 0.05 * (wanted - rpm**2)) / PUSH
    return min(max(fuel, 0), 1) * faulty_push(cycle, cylinder, rpm)


write("rev.log", 170, 700, governed_push, friction)
write("coast.log", 36, 2200, lambda *_: 0, friction)
write("run.log", int(sys.argv[1]) if sys.argv[1:] else 250, 850, faulty_push, hilly_load)
