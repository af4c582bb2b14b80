// The screens that labels and taps are tried on.
import ./geometry { Point, Rectangle, Square }
import ./lens { Screen }

// It's all porthole, with nothing in front of it.
pub const bare_square = Screen {
  width: 600.0,
  height: 600.0,
  porthole: Square { center: Point { x: 300.0, y: 300.0 }, side: 600.0 },
}

fn edges(left: F64, top: F64, right: F64, bottom: F64) -> Rectangle {
  Rectangle { left, top, right, bottom }
}

// The title and the caption cover what's above the porthole and below it.
fn screen_of(width: F64, height: F64, center: Point, side: F64) -> Screen {
  (top, bottom) = (center.y - side / 2.0, center.y + side / 2.0)
  covers: List<Rectangle> = [edges(0, 0, width, top), edges(0, bottom, width, height)]
  Screen { width, height, porthole: Square { center, side }, covers }
}

pub const small_phone = screen_of(320.0, 396.0, Point { x: 160.0, y: 218.0 }, 284.0)
pub const phone = screen_of(360.0, 432.0, Point { x: 180.0, y: 240.0 }, 320.0)
pub const wide_window = screen_of(3440.0, 700.0, Point { x: 1888.0, y: 260.0 }, 520.0)
pub const large_monitor = screen_of(3840.0, 2160.0, Point { x: 2088.0, y: 990.0 }, 1980.0)
pub const sideways_phone = screen_of(568.0, 272.0, Point { x: 284.0, y: 158.0 }, 160.0)
pub const laptop = screen_of(1280.0, 800.0, Point { x: 808.0, y: 308.0 }, 616.0)
pub const tall_phone = screen_of(390.0, 560.0, Point { x: 195.0, y: 278.0 }, 390.0)

pub const all_screens: List<Screen> = [
  small_phone,
  phone,
  wide_window,
  large_monitor,
  sideways_phone,
  laptop,
  tall_phone,
]

// A page has all that's really in front of the sea: the list or the title, the caption, the hint
// and the buttons. Those matter once a swarm is moved out of the porthole.
pub const laptop_page = Screen {
  ..laptop,
  covers: [
    edges(0, 0, 336, 800), edges(336, 616, 1280, 800), edges(348, 12, 532, 61),
    edges(1168, 576, 1272, 608),
  ],
}

pub const tall_phone_page = Screen {
  ..tall_phone,
  covers: [
    edges(0, 0, 390, 78), edges(0, 526, 390, 749), edges(12, 482, 196, 521),
    edges(278, 486, 382, 518),
  ],
}

pub const sideways_phone_page = Screen {
  ..sideways_phone,
  covers: [
    edges(0, 0, 568, 78), edges(0, 238, 568, 441), edges(12, 90, 196, 139),
    edges(456, 198, 560, 230),
  ],
}

// A sideways phone that's wide enough to have the caption beside the sea.
pub const wide_phone_page = Screen {
  ..screen_of(844.0, 390.0, Point { x: 665.0, y: 171.0 }, 342.0),
  covers: [
    edges(0, 0, 486, 58), edges(0, 58, 486, 390), edges(498, 346, 682, 386),
    edges(732, 350, 836, 382),
  ],
}

pub const all_pages: List<Screen> = [
  laptop_page,
  tall_phone_page,
  sideways_phone_page,
  wide_phone_page,
]
