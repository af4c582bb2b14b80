#!/usr/bin/env -S python3 -B
"""The blue shrimp have to be the caption's number, at their true size, and easy to fly in to."""
import math

from support.sea import BLUE_PILL, WINDOWS, distance, open_sea


def drawn(sea):
    """The latest frame without its pictures, which are slow to fetch when shrimp fill the screen."""
    return sea.run("({ ...recorded.frame, pictures: null })")


def blue_pill(sea, text):
    [label] = [label for label in drawn(sea)["labels"] if label["pill"]["color"] == BLUE_PILL]
    assert label["text"] == text, label
    return label["pill"]


def tap_blue_label(sea, text):
    sea.tap_middle_of(blue_pill(sea, text))


def is_at(a, b):
    return math.hypot(a["x"] - b["x"], a["y"] - b["y"]) < 0.01


def a_nudged_blue_keeps_its_one_label_until_it_leaves_the_view(sea):
    sea.go_to(86_400)
    sea.press("365 glowing blue")
    sea.drag(80)
    frame, pill = drawn(sea), blue_pill(sea, "365")
    assert len(frame["labels"]) == 1 and len(frame["blue"]) == 365, frame["labels"]
    assert all(distance(pill, it["x"], it["y"]) > 0.45 * frame["shrimp"][0]["size"] for it in frame["blue"])

    sea.drag(400)
    frame = drawn(sea)
    assert 120 < sum(it["x"] < 1280 for it in frame["blue"]) < 240
    assert "100" in [label["text"] for label in frame["labels"]]


def a_year_in_a_billion_is_a_speck_until_it_is_flown_to(sea):
    sea.go_to(365)
    at_own_stop = drawn(sea)["shrimp"]
    sea.go_to(10**9)
    sea.press("Compare with 365")
    frame = drawn(sea)
    [(_, tip, _)] = frame["pointers"]
    assert len(frame["blue"]) == 3 + 6 + 5  # They're in hundreds, tens and ones.
    assert all(it["side"] < 1 and math.dist((it["x"], it["y"]), (tip["x"], tip["y"])) < 3
               for it in frame["blue"])

    sea.press("365 glowing blue")
    flown_in = drawn(sea)
    assert len(flown_in["blue"]) == 365 and len(flown_in["shrimp"]) > 1000
    for own, glow in zip(at_own_stop, flown_in["blue"], strict=True):
        assert is_at(own, glow), (own, glow)
        assert any(is_at(own, it) and math.isclose(own["size"], it["size"]) for it in flown_in["shrimp"])
    assert blue_pill(sea, "365") and sea.headline() == "1,000,000,000 shrimp"

    sea.press("Show all")
    assert drawn(sea) == frame
    tap_blue_label(sea, "365")
    assert drawn(sea) == flown_in and sea.headline() == "1,000,000,000 shrimp"


def the_yardstick_glows_at_every_larger_stop(sea):
    for count, blue in [(1, 0), (10, 1), (365, 10)]:
        sea.go_to(count)
        assert len(drawn(sea)["blue"]) == blue, count
    for count in [86_400, 10**6, 8_200_000_000, 3 * 10**12]:
        sea.go_to(count)
        tap_blue_label(sea, "365")
        assert len(drawn(sea)["blue"]) == 365, count


def the_last_shrimp_of_the_yardstick_glows_and_the_next_does_not(sea):
    def is_ringed_shrimp_blue():
        frame = drawn(sea)
        [ring] = [outline["circle"] for outline in frame["outlines"]]
        return any(is_at(ring, glow) for glow in frame["blue"])

    sea.go_to(10**9)
    sea.dive(365)
    assert sea.headline() == "No. 365" and is_ringed_shrimp_blue()
    sea.press("Next shrimp")
    assert sea.headline() == "No. 366" and not is_ringed_shrimp_blue()

    # Backed out, the blue label is there to tap, which ends the visit.
    for _ in range(5):
        sea.press("Zoom out")
    tap_blue_label(sea, "365")
    assert sea.headline() == "1,000,000,000 shrimp" and sea.run("location.search") == ""


def removing_the_blue_moves_no_shrimp_and_all_in_view_then_glow(sea):
    sea.visit("/")
    sea.go_to(10**9)
    sea.press("Compare with 365")
    sea.press("365 glowing blue")
    before = drawn(sea)
    sea.press("Remove 365")
    after = drawn(sea)
    assert len(before["blue"]) == 365 and len(before["shrimp"]) > 1000
    assert after["shrimp"] == before["shrimp"]
    assert all(is_at(it, glow) for it, glow in zip(after["shrimp"], after["blue"], strict=True))


def one_blue_shrimp_in_a_quadrillion_fills_the_view(sea):
    sea.show(10**15)
    sea.resize(320, 568)
    sea.press("Compare with 1")
    sea.press("1 glowing blue")
    frame, box = drawn(sea), sea.porthole()
    [glow] = frame["blue"]
    [shrimp] = [it for it in frame["shrimp"] if is_at(it, glow)]
    assert shrimp["size"] > 0.6 * box["height"] and blue_pill(sea, "1")
    assert sea.headline() == "1,000,000,000,000,000 shrimp"


def nothing_hides_the_blue_label_in_any_window(sea):
    counts = [88, 10_000, 888_888_888_888_888]
    sea.show(*counts, 10**15)
    for count in counts:
        sea.press(f"Compare with {count:,}")
        sea.press(f"{count:,} glowing blue")
        for window in WINDOWS:
            sea.resize(*window)
            assert not sea.out_of_sight([blue_pill(sea, f"{count:,}")]), (count, window)


with open_sea() as sea:
    a_nudged_blue_keeps_its_one_label_until_it_leaves_the_view(sea)
    a_year_in_a_billion_is_a_speck_until_it_is_flown_to(sea)
    the_yardstick_glows_at_every_larger_stop(sea)
    the_last_shrimp_of_the_yardstick_glows_and_the_next_does_not(sea)
    removing_the_blue_moves_no_shrimp_and_all_in_view_then_glow(sea)
    one_blue_shrimp_in_a_quadrillion_fills_the_view(sea)
    nothing_hides_the_blue_label_in_any_window(sea)
