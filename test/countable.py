#!/usr/bin/env -S python3 -B
"""A child may count a swarm of up to 500, so no label may hide a shrimp of it."""
from support.sea import BLUE_PILL, WINDOWS, distance, open_sea, overlap


def check_swarm(sea, count, move=lambda: None):
    sea.run("recorded.looksUnderPills = true")
    sea.go_to(count)
    move()
    frame, width = sea.frame(), sea.run("innerWidth")
    assert len(frame["shrimp"]) == count
    assert not sea.out_of_sight([label["pill"] for label in frame["labels"]]), (count, width)
    total = 0
    for label in frame["labels"]:
        pill, text = label["pill"], label["text"]
        assert pill["hidden"] == 0, (count, width, text, pill["hidden"])

        # The smallest shrimp are too faint to be found by their color.
        assert all(distance(pill, it["x"], it["y"]) > 0.3 * it["size"] for it in frame["shrimp"])
        others = [other for other in frame["labels"] if other is not label]
        assert not any(overlap(pill, other) for other in others), (count, width, text)
        if pill["color"] != BLUE_PILL:
            total += 1 if text.startswith("No. ") else int(text)
    assert total == count, (count, width, total)


def a_year_and_a_piano_can_be_counted(sea):
    for window in [(1280, 800), (390, 800)]:
        sea.resize(*window)
        sea.show(10, 365)
        check_swarm(sea, 365)
        sea.show(10, 88, 365)
        check_swarm(sea, 88)


def so_can_they_after_a_nudge(sea):
    sea.resize(1280, 800)
    sea.show(10, 365)
    for move in [lambda: sea.drag(80), lambda: sea.drag(-120), sea.press_left_arrow]:
        check_swarm(sea, 365, move)
        assert sorted(label["text"] for label in sea.frame()["labels"]) == ["100", "100", "100", "65"]
    sea.show(10, 88, 365)
    for across in [120, -120]:
        check_swarm(sea, 88, lambda: sea.drag(across))


def so_can_other_swarms_in_any_window(sea):
    counts = [2, 4, 10, 13, 37, 71, 100, 101, 188, 402, 500]
    sea.show(*counts)
    for window in WINDOWS:
        sea.resize(*window)
        for count in counts:
            check_swarm(sea, count)


with open_sea() as sea:
    a_year_and_a_piano_can_be_counted(sea)
    so_can_they_after_a_nudge(sea)
    so_can_other_swarms_in_any_window(sea)
