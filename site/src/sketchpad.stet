// The pad that a container is drawn on.
import icons { Icon }
import storage
import extra/undo
import ./geometry { Point, picture_center, picture_height, picture_width }
import ./keepsake
import ./scene { Scene, Vessel }
import ./sketch { Dot, Sketch, extend_stroke, open_stroke }
import ./surface { Surface, point_of }
import ./word_card

pub var is_open = false

// Undo would erase what another tab has drawn, so the history ends there.
var history = undo.History<Sketch>.new()
live saved_draft = storage.slot("draft", Sketch {}, on.outside_change: @history.clear())
live draft = @saved_draft.value

// A blank pad begins from the container that was last poured into, unless it has just been wiped.
pub fn open() {
  if @draft.strokes.is_empty() and not @history.can_undo() { @saved_draft.set(keepsake.drawing) }
  @is_open = true

  // The picture goes, so it won't hear the pointer leave.
  word_card.point_at(none)
}

pub fn close() { @is_open = false }

fn add_stroke(dots: List<Dot>) {
  if dots.size < 2 { return }
  @history.record(@draft)
  @saved_draft.change(it => it.strokes.push(copy dots))
}

fn wipe() {
  @history.record(@draft)
  @saved_draft.set(Sketch {})
}

fn undo_stroke() {
  var sketch = copy @draft
  @history.undo(edit sketch)
  @saved_draft.set(sketch)
}

fn leave() {
  close()
  Window.focus("draw")
}

fn pour_in() {
  keepsake.use_drawing(@draft)
  leave()
}

// Only the pointer that began a stroke can go on with it.
data Gesture { pointer: Int, dots: List<Dot> = [] }

const pen_step = 15.0

table heading_for(key_name: Str) -> Point? {
  "ArrowLeft"  => Point { x: -1.0 }
  "ArrowRight" => Point { x: 1.0 }
  "ArrowUp"    => Point { y: -1.0 }
  "ArrowDown"  => Point { y: 1.0 }
  else         => none
}

pub view Sketchpad() {
  var gesture: Gesture? = none

  // The keyboard steers a pen, and draws straight from corner to corner.
  var pen = picture_center
  var corners = List<Dot>()

  live finished = @draft.silhouette()

  fn begin(event: PointerEvent) {
    if event.button != 0 or @gesture is not none { return }
    @gesture = Gesture { pointer: event.id }
    follow(event)
  }

  fn follow(event: PointerEvent) {
    if edit @gesture is some(held) and held.pointer == event.id {
      extend_stroke(edit held.dots, point_of(event))
    }
  }

  fn finish(event: PointerEvent) {
    if @gesture?.pointer == event.id and @gesture.take() is some(held) { add_stroke(held.dots) }
  }

  fn steer(event: KeyEvent) {
    if event.ctrl or event.alt or event.meta { return }
    match event.key {
      " " => extend_stroke(edit @corners, @pen)
      "Enter" => lift_pen()
      else => @pen = Dot.nearest(@pen + (heading_for(event.key) else return) * pen_step).point()
    }

    event.prevent_default()
  }

  fn pen_stroke() -> List<Dot> {
    var dots = copy @corners
    if not dots.is_empty() { extend_stroke(edit dots, @pen) }
    dots
  }

  fn lift_pen() {
    add_stroke(pen_stroke())
    @corners.clear()
  }

  fn scene() -> Scene {
    var silhouette = copy @finished
    if @gesture is some(held) { silhouette.strokes.push(open_stroke(held.dots)) }
    silhouette.strokes.push(open_stroke(pen_stroke()))
    Scene { vessels: [Vessel { silhouette }], sprites: [] }
  }

  <div
    class="stage pad"
    role="application"
    aria-label="Pen"
    aria-describedby="pen-keys"
    tabindex="0"
    on.keydown={steer(event)}
    on.blur={lift_pen()}
  >
    <Surface
      scene={scene()}
      aria-label="Drawing pad, with {@draft.strokes.size.with_noun("stroke", "strokes")}"
      on.pointerdown={begin(event)}
      on.pointermove={follow(event)}
      on.pointerup={finish(event)}
      on.pointercancel={if @gesture?.pointer == event.id { @gesture = none }}
    />
    if @draft.strokes.is_empty() and @gesture is none and @corners.is_empty() {
      <p class="invitation">"Draw a big outline here"</p>
    }
    <span
      class="pen"
      style.left="{100.0 * @pen.x / picture_width}%"
      style.top="{100.0 * @pen.y / picture_height}%"
    ></span>
    <p id="pen-keys">"The arrows move the pen, Space marks a corner, and Enter ends the stroke."</p>
  </div>
  <Tools/>
}

view Tools() {
  live can_hold_words = @draft.can_hold_words()

  <p class="caption" role="status">
    if @can_hold_words {
      "Add more loops for ears or a tail, and lines for whiskers or a smile."
    } else if @draft.strokes.is_empty() {
      "A loop closes itself when you let go."
    } else {
      "That can't hold words yet. Draw a larger loop."
    }
  </p>
  <div class="tools">
    <button class="ghost" disabled={not @history.can_undo()} on.click={undo_stroke()}>
      <Icon name={icons.undo_2}/>
      "Undo stroke"
    </button>
    <button class="ghost" disabled={@draft.strokes.is_empty()} on.click={wipe()}>
      <Icon name={icons.eraser}/>
      "Wipe"
    </button>
    <button on.click={leave()}>"Not now"</button>
    <button class="primary" disabled={not @can_hold_words} on.click={pour_in()}>
      "Pour the words in"
    </button>
  </div>
}
