// Takes an exported chat, and asks which two of its senders are the writers.
import icons { Icon }
import uploads
import widgets/dialog
import ./chat { Message, read_chat }
import ./offer { Pairing, offer }
import ./senders { Sender, senders_in, text_by }
import ./texts
import ./vocabulary { Side }

// The chat is only held by these views, so it's gone when the dialog closes.
pub view ChatDialog(on.close) {
  var chat: List<Message>? = none

  <dialog.Dialog class="chat" aria-labelledby="chat-title" on.close={on.close()}>
    <h2 id="chat-title">"Add a chat"</h2>
    if @chat is some(chat) {
      <WriterChoice chat={chat} on.close={on.close()}/>
    } else {
      <ExportField on.read={@chat = value} on.close={on.close()}/>
    }
  </dialog.Dialog>
}

type Refusal = not_text(file_name: Text) | no_senders | one_sender(name: Text)

fn reason_for(refusal: Refusal) -> Text {
  match refusal {
    :not_text(file_name) =>
      "{file_name} couldn't be read as UTF-8 text. If it's zipped, choose the text file inside it."
    :no_senders => "No messages were found, and a keepsake needs two writers."
    :one_sender(name) => "Only {name}'s messages were found, and a keepsake needs two writers."
  }
}

// It only sends a chat that has two senders or more.
view ExportField(on.read: List<Message>, on.close) {
  var pasted = ""
  var refusal: Refusal? = none

  fn read(export: Str) {
    chat = read_chat(export)
    match senders_in(chat) {
      [] => @refusal = :no_senders
      [only] => @refusal = :one_sender(only.name)
      else => on.read(chat)
    }
  }

  action read_file(files: List<File>) {
    restart if running

    file = files.first() else return
    @refusal = none
    if await Files.read_text(file) is some(export) {
      read(export)
    } else {
      @refusal = :not_text(Files.name(file))
    }
  }

  <form on.submit={read(@pasted)}>
    <p class="muted">"In WhatsApp, open the chat's menu and choose Export chat, without media."</p>
    <uploads.DropZone on.files={read_file(value)}>
      <textarea
        aria-label="The exported chat"
        placeholder="Paste the export here"
        spellcheck="false"
        autocomplete="off"
        value={edit @pasted}
        on.input={@refusal = none}
      ></textarea>
      <uploads.FileButton accept=".txt,text/plain" multiple={false} on.files={read_file(value)}>
        <Icon name={icons.file_plus}/>
        "Or choose its text file"
      </uploads.FileButton>
    </uploads.DropZone>
    if @refusal is some(refusal) {
      <div class="alert danger" role="alert">
        <p>{reason_for(refusal)}</p>
        <p>"Each message should start on a line like one of these:"</p>
        <code>"31/12/2026, 21:05 - Ann: text"</code>
        <code>"[31/12/2026, 21:05:09] Ann: text"</code>
      </div>
    }
    <footer>
      <button type="button" on.click={on.close()}>"Cancel"</button>
      <button class="primary">"Continue"</button>
    </footer>
  </form>
}

view WriterChoice(chat: List<Message>, on.close) {
  live senders = senders_in(chat)

  // Until the person changes it, the offer follows the names, which another tab may change.
  var changed: Pairing? = none
  live chosen = @changed else offer(@senders, texts.kept_name(:first), texts.kept_name(:second))
  live is_one_sender = @chosen.first == @chosen.second

  fn bring_in() {
    if @is_one_sender { return }
    for (side, at) in [(Side.first, @chosen.first), (Side.second, @chosen.second)] {
      name = @senders[at].name
      texts.add_sender(side, name, text_by(name, chat))
    }

    on.close()
  }

  <form on.submit={bring_in()}>
    <ol class="list" aria-label="Senders" tabindex="0">
      for sender in @senders {
        <li>
          <b>{sender.name}</b> <span>{sender.messages.with_noun("message", "messages")}</span>
        </li>
      }
    </ol>
    <div class="columns">
      <SenderSelect
        side={:first}
        senders={@senders}
        chosen={@chosen.first}
        on.choose={@changed = Pairing { ..@chosen, first: value }}
      />
      <SenderSelect
        side={:second}
        senders={@senders}
        chosen={@chosen.second}
        on.choose={@changed = Pairing { ..@chosen, second: value }}
      />
    </div>
    if @is_one_sender {
      <p class="danger" role="alert">"Choose two different senders."</p>
    } else {
      <p class="muted">"Only these two senders' messages are kept, and only in this browser."</p>
    }
    <footer>
      <button type="button" on.click={on.close()}>"Cancel"</button>
      <button class="primary" disabled={@is_one_sender}>"Bring it in"</button>
    </footer>
  </form>
}

view SenderSelect(side: Side, senders: List<Sender>, chosen: Int, on.choose: Int) {
  <label>
    <span>
      {texts.role_of(side)}
      if texts.kept_name(side) is some(name) { ": " <b>{name.trim()}</b> }
    </span>
    <select autofocus={side == :first} value={chosen} on.change={on.choose(value)}>
      for at, sender in senders { <option value="{at}">{sender.name}</option> }
    </select>
  </label>
}
