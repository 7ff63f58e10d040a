"""What the scripts that run a month-long log have in common."""
import time

SONGS = 100_000


def length_text(length):
    return f"{length // 60}:{length % 60:02}"


def log_lines(slots):
    """Lays the slots end to end from midnight. Each is its length, and the rest of its line."""
    lines, start = [], 0
    for length, rest in slots:
        clock = f"{start // 3600 % 24:02}:{start // 60 % 60:02}:{start % 60:02}"
        lines.append(f"{clock} | {length_text(length)} | {rest}")
        start += length
    return lines


def song_slots(numbers):
    """Fifty artists take turns, with songs of 3:30."""
    return [(210, f"Artist {n % 50} | Song {n}") for n in numbers]


def library_text(*more_lines):
    """Has 20 songs by each of 5,000 artists, and then these lines."""
    lines = [f"{2 + n % 4}:{n % 60:02} | Artist {n % 5000} | Song {n}" for n in range(SONGS)]
    return "\n".join([*lines, *more_lines])


def time_steps(program, steps):
    """Presses each step's keys, and prints how long the screen took to show what's expected."""
    for keys, expected in steps:
        began = time.monotonic()
        program.press(keys, expected) if keys else program.wait_for(expected)
        print(f"{keys!r}: {time.monotonic() - began:.3f} s")
