#!/usr/bin/env -S python3 -B
"""A phone that's held sideways has to show the whole caption, and a swarm that's worth seeing."""
from support.sea import open_sea, overlap

# The box around the pixels that have a shell's warm color.
SWARM = """{
  const sea = document.getElementById("sea"), xs = [], ys = [];
  const { data, width } = sea.getContext("2d").getImageData(0, 0, sea.width, sea.height);
  for (let i = 0; i < data.length / 4; i++) {
    if (data[4 * i] < 150 || data[4 * i + 2] > data[4 * i] - 60) continue;
    xs.push(i % width);
    ys.push(Math.floor(i / width));
  }
  ({ left: Math.min(...xs), right: Math.max(...xs), top: Math.min(...ys), bottom: Math.max(...ys) });
}"""


def caption(sea):
    return sea.run("document.querySelector('.caption').getBoundingClientRect().toJSON()")


def a_billion_and_its_caption_both_fit(sea):
    sea.resize(844, 390)
    for has_touch in [False, True]:  # A touch screen gets larger text.
        sea.call("Emulation.setTouchEmulationEnabled", enabled=has_touch)
        sea.visit("/")
        sea.go_to(10**9)
        sea.press("Compare with 365")
        box, swarm = caption(sea), sea.run(SWARM)
        assert sea.run("scrollY") == 0 and box["bottom"] <= 390, box
        assert sea.run("document.querySelector('.caption').scrollHeight") <= round(box["height"])
        assert swarm["right"] - swarm["left"] >= 250 and swarm["bottom"] < 390, swarm
        assert not any(overlap(swarm, other) for other in sea.covers() + [box]), swarm


def no_label_is_under_the_caption(sea):
    counts = [seat * size + size * 8 // 9 for size in (10**13, 10**14) for seat in range(1, 10)]
    sea.show(*counts)
    for window in [(640, 360), (844, 390), (959, 479)]:
        sea.resize(*window)
        for count in counts:
            sea.go_to(count)
            edge = caption(sea)["right"]
            assert all(edge <= label["left"] for label in sea.run("recorded.frame.labels")), (window, count)


with open_sea() as sea:
    a_billion_and_its_caption_both_fit(sea)
    no_label_is_under_the_caption(sea)
