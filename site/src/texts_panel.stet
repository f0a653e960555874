// The fields that the two texts are pasted into.
import icons { Icon }
import uploads
import ./chat_dialog { ChatDialog }
import ./keeping { WordLimit }
import ./keepsake
import ./texts
import ./vocabulary { Side }
import ./writers { longest_name }

pub view TextsPanel() {
  var is_adding_chat = false

  <section class="texts" aria-labelledby="texts-title">
    <header>
      <h2 id="texts-title">
        if texts.are_sample { "Sample letters" } else { "The two texts" }
      </h2>
      <button class="small" on.click={@is_adding_chat = true}>"Add a chat"</button>
      if texts.are_blank {
        <button class="small" on.click={texts.load_sample()}>"Load the sample"</button>
      } else {
        <button class="small" on.click={texts.clear()}>
          if texts.are_sample { "Use your own" } else { "Clear both" }
        </button>
      }
    </header>
    for side in Side.all { <WriterFields side={side}/> }
    <label>
      <input
        type="checkbox"
        checked={keepsake.skips_little_words}
        on.change={keepsake.skip_little_words(checked)}
      />
      "Skip little words, like “the” and “of”"
    </label>
    <label>
      <input
        type="checkbox"
        checked={keepsake.counts_emoji}
        on.change={keepsake.count_emoji(checked)}
      />
      "Count emoji"
    </label>
    <label class="word-limit">
      "Words in the picture"
      <select value={keepsake.word_limit} on.change={keepsake.limit_words(value)}>
        for limit in WordLimit.all { <option value={limit.name}>{limit.label}</option> }
      </select>
    </label>
    if not keepsake.words_set_aside.is_empty() { <SetAside/> }
  </section>
  if @is_adding_chat { <ChatDialog on.close={@is_adding_chat = false}/> }
}

view SetAside() {
  <div class="set-aside" role="group" aria-label="Words set aside" tabindex="-1">
    <small>"Set aside:"</small>
    for word in keepsake.words_set_aside {
      // The word may since have been edited out of the texts.
      spelling = keepsake.vocabulary.terms.get(word)?.spelling else word
      <button class="small" aria-label="Put back {spelling}" on.click={keepsake.put_back(word)}>
        <s>{spelling}</s>
        <Icon name={icons.undo_2}/>
      </button>
    }
  </div>
}

view WriterFields(side: Side) {
  live role = texts.role_of(side)

  <uploads.DropZone
    class="writer {side.name}"
    on.files={for file in value { texts.add_file(side, file) }}
  >
    <div class="byline">
      <span class="swatch"></span>
      <input
        aria-label="{@role}'s name"
        placeholder={@role}
        maxlength={longest_name}
        value={texts.writer(side).name}
        on.input={texts.set_name(side, value)}
      />
      <small class="length">{keepsake.vocabulary.totals.of(side).with_noun("word", "words")}</small>
      <uploads.FileButton
        class="ghost icon small"
        aria-label="{@role}'s files"
        title="Add text files"
        accept=".txt,.md,text/plain"
        on.files={for file in value { texts.add_file(side, file) }}
      >
        <Icon name={icons.file_plus}/>
      </uploads.FileButton>
    </div>
    <textarea
      id="text-{side.name}"
      aria-label="{@role}'s text"
      placeholder="Paste letters, messages, vows or a diary"
      spellcheck="false"
      value={texts.writer(side).text}
      on.input={texts.set_text(side, value)}
    ></textarea>
  </uploads.DropZone>
}
