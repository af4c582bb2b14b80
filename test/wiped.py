#!/usr/bin/env -S python3 -B
"""A browser wipes canvases when it loses its GPU, as it can after sleep or in a hidden tab."""
import time

from support.sea import open_sea

# Without these, a headless Chromium keeps its canvases away from the GPU.
SOFTWARE_GPU = ["--enable-gpu", "--use-gl=angle", "--use-angle=swiftshader",
                "--enable-unsafe-swiftshader", "--ignore-gpu-blocklist", "--enable-gpu-rasterization"]


def bright_pixels(sea):
    # It goes by a screenshot, since reading from a canvas would take it off the GPU.
    picture = sea.call("Page.captureScreenshot", clip={**sea.porthole(), "scale": 1})
    return sea.run("""(async png => {
      const bytes = Uint8Array.from(atob(png), letter => letter.charCodeAt(0));
      const picture = await createImageBitmap(new Blob([bytes]));
      const { width, height } = picture;
      const pen = new OffscreenCanvas(width, height).getContext("2d", { willReadFrequently: true });
      pen.drawImage(picture, 0, 0);
      return pen.getImageData(0, 0, width, height).data.filter((red, i) => i %% 4 == 0 && red > 150).length;
    })("%s")""" % picture["data"])


def the_swarm_outlasts_a_crash_of_the_gpu(sea):
    sea.resize(400, 600)
    sea.show(1_000_000_000)
    before = bright_pixels(sea)
    sea.run("document.querySelector('#sea').oncontextrestored = () => window.isRestored = true")
    sea.call("Browser.crashGpuProcess")
    sea.wait_for("window.isRestored")

    # The other canvases come back one at a time.
    deadline = time.monotonic() + 20
    while (after := bright_pixels(sea)) != before:
        assert time.monotonic() < deadline, (before, after)


def wipe(sea, index):
    sea.run(f"""{{
      const canvas = recorded.canvases[{index}];
      canvas.width += 0;
      canvas.dispatchEvent(new Event("contextrestored"));
    }}""")
    sea.settle()


def the_picture_outlasts_the_loss_of_any_canvas(sea):
    sea.resize(400, 600)
    pixels = "document.querySelector('#sea').toDataURL()"

    # Between them, these have large stamps and small ones.
    for count in [1, 13, 123_456]:
        sea.show(count)
        before = sea.run(pixels)
        for index in range(sea.run("recorded.canvases.length")):
            wipe(sea, index)
            assert sea.run(pixels) == before, f"{count} shrimp changed when canvas {index} was wiped"


with open_sea() as sea:
    the_picture_outlasts_the_loss_of_any_canvas(sea)

with open_sea(*SOFTWARE_GPU) as sea:
    the_swarm_outlasts_a_crash_of_the_gpu(sea)
