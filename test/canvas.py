#!/usr/bin/env -S python3 -B
"""Reads back what reaches the canvas, which is where the proofs about drawing stop."""
import itertools
import math

from support.sea import open_sea

EYE = "#151029"


def texts(sea):
    return sorted(label["text"] for label in sea.frame()["labels"])


def shrimp(sea):
    return [picture for picture in sea.frame()["pictures"] if EYE in picture]


def labels_have_their_own_letters(sea):
    sea.show(3)
    assert texts(sea) == ["No. 1", "No. 2", "No. 3"], texts(sea)
    sea.show(8_849, 2_345_678)
    assert texts(sea) == ["1 million", "1 million", "345,678", "8,849"], texts(sea)


def there_is_an_eye_for_each_shrimp(sea):
    # These are painted afresh, stamped singly, and stamped in tens.
    for count in [13, 365, 3_013]:
        sea.show(count)
        eyes = sum(picture.count(EYE) for picture in shrimp(sea))
        assert eyes == count, (eyes, count)


def there_is_a_speck_for_each_small_group(sea):
    # One swarm's groups lie flat and the other's stand upright. Ten specks fade into a hundred.
    for count in [170_000_000, 1_700_000_000]:
        sea.show(count // 17, count)
        specks = [len(picture) - 1 for picture in sea.frame()["pictures"]]  # One is the backlight.
        assert specks.count(100) == 170 and specks.count(10) in (0, 170), (count, specks)
        assert not shrimp(sea)


def a_stamped_shrimp_looks_like_the_painted_one(sea):
    sea.show(30)
    sea.resize(900, 1400)
    painted = shrimp(sea)
    assert len(painted) == 30 and sea.frame()["stamped"] == 30  # Only their glows are stamps.
    sea.resize(400, 300)
    assert shrimp(sea) == painted and sea.frame()["stamped"] == 60


def a_shrimp_in_a_picture_of_ten_is_the_size_of_a_single_one(sea):
    sea.resize(320, 568)
    sea.show(493)
    sizes = [it["size"] for it in sea.frame()["shrimp"]]
    assert len(sizes) == 493 and max(sizes) < 1.1 * min(sizes), (min(sizes), max(sizes))


def no_shrimp_is_drawn_over_another(sea):
    # Between them, these are painted afresh, stamped singly, and stamped in tens.
    for count in [13, 365, 1_013]:
        sea.show(count)
        for window in [(320, 568), (844, 390), (1280, 800)]:
            sea.resize(*window)
            for a, b in itertools.combinations(sea.frame()["shrimp"], 2):
                assert math.hypot(a["x"] - b["x"], a["y"] - b["y"]) > a["size"], (count, window, a, b)


with open_sea() as sea:
    labels_have_their_own_letters(sea)
    there_is_an_eye_for_each_shrimp(sea)
    there_is_a_speck_for_each_small_group(sea)
    a_stamped_shrimp_looks_like_the_painted_one(sea)
    no_shrimp_is_drawn_over_another(sea)
    a_shrimp_in_a_picture_of_ten_is_the_size_of_a_single_one(sea)
