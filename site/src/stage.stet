// The canvas, the gestures on it, and the loop that draws it.
import browser
import icons { Icon }
import page
import extra/gestures { Motion }
import ./renderer
import ./trip
import ./geometry { Point, Rectangle, Square }
import ./label_shapes { Label }
import ./lens { Lens, Screen }
import ./picking

// A hidden tab gets no frames, and shouldn't skip ahead when it comes back.
const longest_frame_seconds = 0.25

// All that can be in front of the sea. On a phone the sidebar has no box, but its header does.
const covering: List<Text> = [".sidebar", ".sidebar header", ".caption", ".hint", ".zoom-buttons"]

// Gestures are read against the frame that was last drawn.
var last_lens: Lens? = none
var last_labels: List<Label> = []

pub view Stage() {
  var pointers = gestures.Pointers.new()

  <canvas
    id="sea"
    role="img"
    aria-label="{trip.stop.count.with_commas()} shrimp in dark water"
    tabindex="0"
    on.pointerdown={if event.button == 0 { @pointers.press(event) }}
    on.pointermove={if @pointers.move(event) is some(motion) { steer(motion) }}
    on.pointerup={if @pointers.lift(event) { follow_tap(Point { x: event.x, y: event.y }) }}
    on.pointercancel={@pointers.cancel(event)}
    on.wheel.prevent={steer(gestures.wheel(event, always_zooms: true))}
    on.keydown={steer_by_key(event)}
    on.mount={await animate(element)}
  ></canvas>
  <div id="porthole">
    <div class="helm">
      // Close in, there's no open water for it.
      if trip.visited is none and not trip.is_at_blue {
        <p class="hint">"Scroll or pinch to zoom. Tap any shrimp to meet it."</p>
      }
      <div class="zoom-buttons">
        <CameraButton
          label="Zoom in"
          icon={icons.plus}
          is_enabled={trip.can_zoom_in}
          on.press={zoom(2.0)}
        />
        <CameraButton
          label="Zoom out"
          icon={icons.minus}
          is_enabled={trip.can_zoom_out}
          on.press={zoom(0.5)}
        />
        <CameraButton label="Show all" icon={icons.maximize} on.press={trip.show_whole_swarm()}/>
      </div>
    </div>
  </div>
}

// With aria-disabled, it keeps the focus when a press takes the zoom to its limit.
view CameraButton(label: Str, icon: icons.Drawing, is_enabled: Bool = true, on.press) {
  <button
    class="icon"
    aria-label={label}
    aria-disabled={not is_enabled}
    on.click={if is_enabled { on.press() }}
  >
    <Icon name={icon}/>
  </button>
}

fn steer(motion: Motion) {
  porthole = @last_lens?.screen.porthole else return
  pivot = Point { x: motion.x, y: motion.y }.minus(porthole.center).times(1.0 / porthole.side)
  trip.steer(pivot, Point { x: motion.dx, y: motion.dy }.times(1.0 / porthole.side), motion.scale)
}

fn steer_by_key(event: KeyEvent) {
  screen = @last_lens?.screen else return
  motion = gestures.key(event, screen.width, screen.height) else return
  event.prevent_default()

  // extra/gestures gives the key 0 as a scale of 0, and an arrow as a scale of 1.
  if motion.scale == 0.0 { return trip.show_whole_swarm() }
  if motion.scale == 1.0 { steer(motion) } else { zoom(motion.scale) }
}

// There's a long way to go, so each step of a button or a key counts twice.
fn zoom(scale: F64) { trip.zoom(scale * scale) }

fn follow_tap(point: Point) {
  if picking.is_on_blue_label(point, @last_labels) { return trip.fly_to_blue() }
  lens = @last_lens else return
  marked = picking.marked_shrimp_at(point, @last_labels)
  trip.dive_to(marked else picking.shrimp_at(point, trip.shrimp_in_sea, lens) else return)
}

fn animate(canvas: HTMLCanvasElement) {
  sea = renderer.attach(canvas) else return
  var last_frame = await Window.next_frame()
  loop {
    now = await Window.next_frame()
    is_calm = Window.matches_media("(prefers-reduced-motion: reduce)")
    seconds = min((now - last_frame) / 1000.0, longest_frame_seconds)
    last_frame = now
    trip.advance(seconds, is_calm)

    measured = measure() else continue
    screen = if is_calm { measured } else { ease_toward(measured, seconds) }
    voyage = trip.journey.voyage
    lens = Lens(voyage.view, screen, time: if is_calm { 0.0 } else { now / 1000.0 })
    @last_labels = sea.draw(lens, voyage.crowd, trip.visited, trip.is_at_blue)
    @last_lens = lens
  }
}

// A long caption takes room from the porthole, and the picture shouldn't jump when it does.
fn ease_toward(screen: Screen, seconds: F64) -> Screen {
  before = @last_lens?.screen.porthole else return screen
  share = min(6.0 * seconds, 1.0)
  center = before.center.toward(screen.porthole.center, share)
  side = before.side + (screen.porthole.side - before.side) * share
  Screen { ..screen, porthole: Square { center, side } }
}

// The style sheet decides what the panels leave uncovered, by where it puts #porthole.
fn measure() -> Screen? {
  (sea, clear) = (try page.rect("#sea"), try page.rect("#porthole"))
  side = min(clear.width, clear.height)
  if side < 1.0 { return none }
  center = Point { x: clear.x - sea.x + clear.width / 2.0, y: clear.y - sea.y + clear.height / 2.0 }
  covers = covering.filter_map(selector => page.rect(selector)).map(box => {
    (left, top) = (box.x - sea.x, box.y - sea.y)
    Rectangle { left, top, right: left + box.width, bottom: top + box.height }
  })

  Screen { width: sea.width, height: sea.height, porthole: Square { center, side }, covers }
}
