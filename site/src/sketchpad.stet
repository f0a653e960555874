// The pad that a container is drawn on.
import icons { Icon }
import extra/undo
import ./keepsake
import ./scene { Scene, Vessel }
import ./sketch { Dot, Sketch, extend_stroke, open_stroke }
import ./surface { Surface, point_of }

pub var is_open = false

// The draft outlasts the pad, so a stray click on another container doesn't lose it.
var draft = keepsake.drawing
var history = undo.History<Sketch>.new()

pub fn open() { @is_open = true }
pub fn close() { @is_open = false }

fn leave() {
  close()
  Window.focus("draw")
}

fn pour_in() {
  keepsake.use_drawing(@draft)
  leave()
}

// Only the pointer that began a stroke can go on with it.
data Gesture { pointer: Int, dots: List<Dot> = [] }

pub view Sketchpad() {
  var gesture: Gesture? = none
  live finished = @draft.silhouette()

  fn begin(event: PointerEvent) {
    if event.button != 0 or @gesture is not none { return }
    @gesture = Gesture { pointer: event.id }
    follow(event)
  }

  fn follow(event: PointerEvent) {
    if edit @gesture is some(held) and held.pointer == event.id {
      extend_stroke(edit held.dots, point_of(event))
    }
  }

  fn finish(event: PointerEvent) {
    if @gesture?.pointer != event.id { return }
    dots = @gesture.take()?.dots else []
    if dots.size > 1 {
      @history.change(edit @draft, it => it.strokes.push(copy dots))
    }
  }

  fn scene() -> Scene {
    var silhouette = copy @finished
    if @gesture is some(held) { silhouette.strokes.push(open_stroke(held.dots)) }
    Scene { vessels: [Vessel { silhouette }], sprites: [] }
  }

  <div class="stage pad">
    <Surface
      scene={scene()}
      aria-label="Drawing pad, with {@draft.strokes.size.with_noun("stroke", "strokes")}"
      on.pointerdown={begin(event)}
      on.pointermove={follow(event)}
      on.pointerup={finish(event)}
      on.pointercancel={if @gesture?.pointer == event.id { @gesture = none }}
    />
    if @draft.strokes.is_empty() and @gesture is none {
      <p class="invitation">"Draw a big outline here"</p>
    }
  </div>
  <Tools/>
}

view Tools() {
  live can_hold_words = @draft.can_hold_words()

  <p class="caption" role="status">
    if @can_hold_words {
      "Add more loops for ears or a tail, and lines for whiskers or a smile."
    } else if @draft.strokes.is_empty() {
      "A loop closes itself when you let go."
    } else {
      "That can't hold words yet. Draw a larger loop."
    }
  </p>
  <div class="tools">
    <button class="ghost" disabled={not @history.can_undo()} on.click={@history.undo(edit @draft)}>
      <Icon name={icons.undo_2}/>
      "Undo stroke"
    </button>
    <button
      class="ghost"
      disabled={@draft.strokes.is_empty()}
      on.click={@history.change(edit @draft, it => it.strokes.clear())}
    >
      <Icon name={icons.eraser}/>
      "Wipe"
    </button>
    <button on.click={leave()}>"Not now"</button>
    <button class="primary" disabled={not @can_hold_words} on.click={pour_in()}>
      "Pour the words in"
    </button>
  </div>
}
