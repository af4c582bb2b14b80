#!/usr/bin/env -S python3 -B
"""A phone that's held sideways has to show the whole caption, and a swarm that's worth seeing."""
from support.sea import PARTIAL_IN_EACH_SEAT, open_sea, overlap

# The box around the pixels that have a shell's warm color.
SWARM = """{
  const sea = document.getElementById("sea"), xs = [], ys = [];
  const { data, width } = sea.getContext("2d").getImageData(0, 0, sea.width, sea.height);
  for (let i = 0; i < data.length / 4; i++) {
    if (data[4 * i] < 150 || data[4 * i + 2] > data[4 * i] - 60) continue;
    xs.push(i % width);
    ys.push(Math.floor(i / width));
  }
  ({ left: Math.min(...xs), right: Math.max(...xs), top: Math.min(...ys), bottom: Math.max(...ys) });
}"""


def a_billion_and_its_caption_both_fit(sea):
    sea.resize(844, 390)
    for has_touch in [False, True]:
        sea.set_touch(has_touch)
        sea.visit("/")
        sea.go_to(10**9)
        sea.press("Compare with 365")
        box, swarm = sea.box(".caption"), sea.run(SWARM)
        assert sea.run("scrollY") == 0 and box["bottom"] <= 390, box
        assert sea.run("document.querySelector('.caption').scrollHeight") <= round(box["height"])
        assert swarm["right"] - swarm["left"] >= 250 and swarm["bottom"] < 390, swarm
        assert not sea.out_of_sight([swarm]) and not overlap(swarm, box), swarm


def no_label_is_under_the_caption(sea):
    sea.show(*PARTIAL_IN_EACH_SEAT)
    for window in [(640, 360), (844, 390), (959, 479)]:
        sea.resize(*window)
        for count in PARTIAL_IN_EACH_SEAT:
            sea.go_to(count)
            edge = sea.box(".caption")["right"]
            assert all(edge <= label["left"] for label in sea.run("recorded.frame.labels")), (window, count)


with open_sea() as sea:
    a_billion_and_its_caption_both_fit(sea)
    no_label_is_under_the_caption(sea)
