#!/usr/bin/env -S python3 -B
"""A group that's too small to see has to be marked, and a tap has to reach it."""
from support.sea import distance, open_sea, overlap


def box_around(corners):
    xs, ys = [it["x"] for it in corners], [it["y"] for it in corners]
    return {"left": min(xs), "right": max(xs), "top": min(ys), "bottom": max(ys)}


def check_marker(sea, count, rest):
    """The swarm's last group has `rest` shrimp."""
    sea.go_to(count)
    frame, width = sea.frame(), sea.run("innerWidth")
    [pill] = [label["pill"] for label in frame["labels"] if label["text"] == f"{rest:,}"]
    assert len(frame["outlines"]) == 1, (count, width, "no marker")
    [outline] = frame["outlines"]
    assert "circle" not in outline and outline["color"] != "#fff3ea", "it looks like the ring"

    marker = box_around(outline["corners"])
    assert marker["right"] - marker["left"] >= 12
    assert any(distance(pill, left["x"], left["y"]) == 0 and distance(marker, tip["x"], tip["y"]) < 2
               for left, tip, _ in frame["pointers"]), (count, width, frame["pointers"])

    assert not any(overlap(marker, label["pill"]) for label in frame["labels"]), (count, width)
    assert not sea.out_of_sight([marker, pill]), (count, width, marker, pill)
    for box in [marker, pill]:
        sea.tap_middle_of(box)
        assert sea.headline() == f"No. {count - rest + 1:,}", (count, width, sea.headline())
        sea.go_to(count)


def the_last_shrimp_of_a_billion_and_one_can_be_found(sea):
    sea.show(1_000_365, 1_000_000_000, 1_000_000_001)
    for window in [(1280, 800), (390, 800)]:
        sea.resize(*window)
        check_marker(sea, 1_000_000_001, 1)
        check_marker(sea, 1_000_365, 365)


def so_can_a_tiny_group_in_any_seat(sea):
    # Groups lie flat at one of these sizes, and stand upright at the other.
    swarms = [(seat * size + rest, rest) for size, rest in [(10**5, 7), (10**14, 88_888_888)]
              for seat in range(1, 10)]
    sea.show(*[count for count, _ in swarms])
    for window in [(320, 568), (568, 320), (960, 639), (1056, 703)]:
        sea.resize(*window)
        for count, rest in swarms:
            # A small window may have room only for the whole swarm's label.
            sea.go_to(count)
            if window[0] < 1000 and f"{count:,}" in [label["text"] for label in sea.frame()["labels"]]:
                continue
            check_marker(sea, count, rest)


with open_sea() as sea:
    so_can_a_tiny_group_in_any_seat(sea)
    the_last_shrimp_of_a_billion_and_one_can_be_found(sea)
