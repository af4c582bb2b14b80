#!/usr/bin/env -S python3 -B
"""A dive's close-up has to say which shrimp it is, and show nothing that could be taken for that."""
from support.sea import WINDOWS, distance, open_sea, overlap


def brightness(color):
    return sum(bytes.fromhex(color[1:]))


def check_close_up(sea, number):
    frame, width = sea.frame(), sea.run("innerWidth")
    texts = [label["text"] for label in frame["labels"]]
    assert texts.count(f"No. {number:,}") == 1, (number, width, texts)
    assert all(text.startswith("No. ") for text in texts), (number, width, texts)

    own = frame["labels"].pop(texts.index(f"No. {number:,}"))
    pill, [ring] = own["pill"], [outline["circle"] for outline in frame["outlines"]]
    assert 2 < distance(pill, ring["x"], ring["y"]) - ring["radius"] < 10, (own, ring)
    assert not sea.out_of_sight([pill]), (own, width)
    assert not any(overlap(pill, other) for other in frame["labels"]), (own, width)
    assert all(brightness(own["color"]) > brightness(other["color"]) + 100 for other in frame["labels"])


def a_dive_shows_its_number_on_a_small_screen(sea):
    for window, number in [((844, 390), 123_456_789), ((390, 800), 123_456_789),
                           ((1280, 800), 123_456_789), ((320, 568), 912_345_678_901_234)]:
        sea.resize(*window)
        sea.visit(f"/?shrimp={number}")
        check_close_up(sea, number)


def so_does_any_dive_in_any_window(sea):
    # The first is alone in the sea, the second is blue, and the next two are the last of their swarms.
    for number in [1, 7, 365, 3_000_000_000_001, 888_888_888_888_888, 10**15]:
        sea.visit(f"/?shrimp={number}")
        for window in WINDOWS:
            sea.resize(*window)
            check_close_up(sea, number)


with open_sea() as sea:
    so_does_any_dive_in_any_window(sea)
    a_dive_shows_its_number_on_a_small_screen(sea)
