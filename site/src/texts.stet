// The two writers and their texts, which are kept in this browser. writers.stet has the rules.
import storage
import widgets/toasts
import ./vocabulary { Side }
import ./writers { Writer, restored, sample, with_sender }

live first = storage.slot("first-writer", sample(:first))
live second = storage.slot("second-writer", sample(:second))

// Each text is a live value of its own, so that it's only split again when it changes.
pub live first_text = @first.value.text
pub live second_text = @second.value.text

pub live are_blank = Side.all.all(side => writer(side).contents(side) == :nothing)
pub live are_sample = Side.all.all(side => writer(side).contents(side) == :whole_sample)

pub fn writer(side: Side) -> Writer {
  match side {
    :first => @first.value
    :second => @second.value
  }
}

fn set_writer(side: Side, changed: Writer) {
  match side {
    :first => @first.set(changed)
    :second => @second.set(changed)
  }
}

pub table role_of(side: Side) -> Str {
  :first  => "First writer"
  :second => "Second writer"
}

pub fn name_of(side: Side) -> Text {
  name = writer(side).name
  if name.is_blank() { role_of(side) } else { name.trim() }
}

pub fn kept_name(side: Side) -> Text? { writer(side).kept_name(side) }

pub fn set_name(side: Side, name: Text) { set_writer(side, Writer { ..writer(side), name }) }
pub fn set_text(side: Side, text: Text) { set_writer(side, Writer { ..writer(side), text }) }

pub fn load_sample() {
  for side in Side.all { set_writer(side, sample(side)) }
}

pub action clear() {
  overlap if running

  cleared = Side.all.map(side => (side, writer(side)))
  for side in Side.all { set_writer(side, Writer {}) }
  Window.focus("text-first")
  if await toasts.show_with_button("Both texts were cleared.", "Undo") {
    for (side, before) in cleared { set_writer(side, restored(before, writer(side), side)) }
  }
}

pub action add_file(side: Side, file: File) {
  queue if running

  added = await Files.read_text(file) else {
    name = Files.name(file)
    toasts.show("{name} couldn't be read as UTF-8 text. Try pasting its words.", kind: :error)
    return
  }

  // This is saved by itself, so that the sample stays gone even if the file is too large to save.
  if writer(side).contents(side) == :whole_sample { set_writer(side, Writer {}) }
  set_text(side, writer(side).text_with(added, side))
}

pub fn add_sender(side: Side, name: Text, text: Text) {
  set_writer(side, with_sender(writer(side), side, name, text))
}
