#!/usr/bin/env -S python3 -B
"""A number that's split or partly hidden reads as another number, so each has to show whole."""
from support.sea import PARTIAL_IN_EACH_SEAT, WINDOWS, open_sea, overlap

BROKEN_NUMBERS = """{
  const broken = [], texts = document.createTreeWalker(document.body, NodeFilter.SHOW_TEXT);
  for (let text; text = texts.nextNode();) {
    for (const { 0: number, index } of text.data.matchAll(/[0-9][0-9,.]*[0-9]/g)) {
      const range = new Range();
      range.setStart(text, index);
      range.setEnd(text, index + number.length);
      const lines = range.getClientRects();
      if (lines.length != 1 || lines[0].right > innerWidth) broken.push(number);
    }
  }
  broken;
}"""


def the_longest_numbers_are_whole_at_any_width(sea):
    sea.show(444_444_444_444_444, 888_888_888_888_887)
    for address in [None, "/?shrimp=1000000000000000"]:
        if address:
            sea.visit(address)
        for width in range(320, 1480, 40):
            sea.resize(width, 500)
            assert sea.run(BROKEN_NUMBERS) == [], (width, sea.run(BROKEN_NUMBERS))


def so_are_those_of_a_comparison(sea):
    sea.show(365, 500_000_000_000_001, 999_999_999_999_999)
    for yardstick, has_touch in [("365", False), ("500,000,000,000,001", True), ("365", True)]:
        sea.set_touch(has_touch)
        sea.press(f"Compare with {yardstick}")
        for window in WINDOWS:
            sea.resize(*window)
            assert sea.run(BROKEN_NUMBERS) == [], (window, sea.run(BROKEN_NUMBERS))
            assert sea.run("document.documentElement.scrollWidth") <= window[0], window
    sea.set_touch(False)


def spoiled_labels(sea):
    labels = sea.frame()["labels"]
    assert labels
    overlapped = [label for label in labels
                  if any(overlap(label, other) for other in labels if other is not label)]
    return [label["text"] for label in sea.out_of_sight(labels) + overlapped]


def labels_are_whole_on_a_phone(sea):
    sea.resize(360, 640)
    spoiled = []
    for count in [1_000_000_000, 912_345_678_901_234]:
        sea.show(count)
        spoiled += spoiled_labels(sea)
    assert spoiled == [], spoiled


def the_last_group_of_a_day_is_clear_of_the_buttons(sea):
    sea.resize(390, 664)
    sea.show(86_400)
    assert spoiled_labels(sea) == [], spoiled_labels(sea)


def nothing_hides_a_label_in_any_window(sea):
    sea.show(*PARTIAL_IN_EACH_SEAT)
    for window in WINDOWS:
        sea.resize(*window)
        for count in PARTIAL_IN_EACH_SEAT:
            sea.go_to(count)
            assert spoiled_labels(sea) == [], (window, count, spoiled_labels(sea))


with open_sea() as sea:
    the_longest_numbers_are_whole_at_any_width(sea)
    so_are_those_of_a_comparison(sea)
    labels_are_whole_on_a_phone(sea)
    the_last_group_of_a_day_is_clear_of_the_buttons(sea)
    nothing_hides_a_label_in_any_window(sea)
