# Words Poured Into a Cat

This web page makes a keepsake from two people's writing, such as a couple's letters or their chat.
It packs their words into a curled cat, or a shape that you draw. The words that they use most are
the largest, and the colors show which they share and which are each one's own. The texts stay in
your browser, and are sent nowhere.

## Running it

You need Stet, and Node 22.15 or later. Stet's pages are experimental, and this one has only been
tried in Chromium, which the tests need too.

    stet run --watch       # serves the page at http://127.0.0.1:8080
    stet test --scripts    # runs the tests, and checks the built site
    stet prove             # proves the claims
    stet release           # writes the site to site/dist

## Making a keepsake

1. The page opens on a sample of made-up letters. Press **Use your own**, and paste two texts or add
   text files. Or press **Add a chat**, paste an exported WhatsApp chat or choose its file, and say
   which two of its senders are the writers.
2. Choose a cat, a teapot, a heart or a whale, and the words pour across. Or press **Draw**, and
   draw a loop of your own.
3. Move the slider between **What they share** and **Their favorites**.
4. Pick a word, in the picture or the table, and a card shows its counts and where each writer first
   used it. **Let go** undims the other words, and **Set aside** takes this one out of the picture.
5. Tick **Count emoji** if you want them too. For a small print, such as a mug or a card, choose
   fewer **Words in the picture**.
6. Press **Save the picture** to download a PNG that's 2,800 pixels wide.

### An example

Press **Use your own**, name the writers Ann and Bo, and give them these texts.

| Writer | Text |
|-|-|
| Ann | Tea, tea and jam. Home! |
| Bo | Home, sweet home. Jam, bread, bread, bread and the cat. |

The page counts 5 words for Ann and 10 for Bo. It skips the little words "and" and "the", so the
caption says "All 6 words fit." The table under the picture reads:

| Word | Ann, times | Bo, times | Ann, per 1,000 | Bo, per 1,000 | Whose word |
|-|-|-|-|-|-|
| home | 1 | 2 | 200.0 | 200.0 | Both |
| tea | 2 | 0 | 400.0 | 0.0 | Ann |
| bread | 0 | 3 | 0.0 | 300.0 | Bo |
| jam | 1 | 1 | 200.0 | 100.0 | Both |
| cat | 0 | 1 | 0.0 | 100.0 | Bo |
| sweet | 0 | 1 | 0.0 | 100.0 | Bo |

Sizes go by rates, so Bo gains nothing by writing twice as much, and Ann's two uses of "tea" make it
larger than Bo's three of "bread". Press **What they share**, and "home" is the largest word. Press
**Their favorites**, and "tea" is.

## What is proved, and what is only tested

What's proved holds for every input, and what's only tested holds for those that were tried. The
proofs are about separate steps, such as counting and packing. It's only tested that the page gives
those steps the right texts and choices, joins them up, and shows their answers. The names in
brackets are files in site/src.

**Settled words never overlap or cross the outline.**

- *Proved.* The picture is divided into 500 by 380 cells, and each word is given cells by its shape,
  size and angle. No two words share a cell, and each has only cells that are marked as inside the
  container (`board`, `packing`, `spots`). A settled word keeps the place, size and angle that it
  was packed at, and picking one moves none (`picture`, `player`, `scene`). Tracing a word's shape
  misses no pixel that's at least a sixteenth opaque (`ink`).
- *Only tested.* The cells match what's painted, on the screen and in the saved picture. That's
  tried with long words, tall accents, emoji and several scripts, though a script that the test
  machine has no font for is only empty boxes. Finding a drawing's outline is only tested too. So
  are a reader's own styles, and a restart of the graphics process, never with a real GPU.

**Any word that can't fit is listed.**

- *Proved.* Each kept word is either in the picture or listed as not fitting, just once, and no
  other word is in either. On All, every word is kept unless it's skipped or set aside
  (`accounting`). Once the motion stops, each word of the latest picture is sent to be painted, once
  (`player`, `paint`).
- *Only tested.* Words find room, even in the tail, and can be seen, and no bare patch is left while
  words are listed. A picture that listed every word would pass the proofs.

**Displayed counts match the texts exactly.**

- *Proved.* Once a text is split into words, each word's count and the text's length are exact. No
  word is missed, made up or given twice, and each has a spelling that a writer used for it
  (`vocabulary`, `ranking`). With emoji counted or not, the splitting counts no part of a text
  twice. It misses no a to z, A to Z or 0 to 9, and never cuts a run of them. No word holds an ASCII
  space or sign, other than `' . , :` and a backtick. A backtick never begins or ends a word, and in
  one it's never followed by any ASCII but a letter (`spelling`).
- *Only tested.* The right spellings count as one word, even "Cat" and "cat". Those five signs,
  accents, other scripts and emoji are split as the rules below say, which is tried for every
  character in Unicode. The right little words are skipped. The card and the table show the right
  figures and quotations, and a click picks the right word.

**The longer text gains no advantage.**

- *Proved.* Multiplying one text's counts and length, as repeating it does, changes no word's owner
  and scales all the weights alike. Swapping the texts changes no weight. A word that's used at
  equal rates is never called one writer's (`rates`). Each word in the picture has the owner that
  its rates give (`picture`).
- *Only tested.* Sizes go by those weights, colors go by those owners, and a repeated text gives the
  very same picture.

**A picture with fewer words keeps those that are used most.**

- *Proved.* No more words are kept than the limit, and none that's skipped or set aside. Any other
  word is only left off if every place is taken by a word that's used more, or that wins a tie with
  it. The limit changes no word's counts, rates or weight, and with no limit every word stays
  (`keeping`). The slider and the container have no say in which words are kept (`accounting`).
- *Only tested.* Each choice gives the limit that it names, the caption's numbers are right, and the
  kept words are laid out as they would be with the rest set aside.

**A very long word never makes another word smaller.**

- *Proved.* The picture's scale is chosen, and a first group of words is placed, as if the words
  that are marked as very long weren't there. None of that group is then moved or dropped, and every
  word is sized by that scale and its share of the weight (`packing`).
- *Only tested.* The right words are marked, they change no other word's share, the same shorter
  words are tried, and the first group is the 40 heaviest.

**A chosen sender's words reach their writer, and nothing else from the chat does.**

- *Proved.* The offer is always two different senders, picked by the rule below. If two senders have
  the names that the writers will keep, each writer is offered one who has theirs (`offer`). Once a
  chat is read into messages, a sender's text has just their own, each once, in order and with a
  blank line between. Each sender is listed once, with their true count, in the order given below
  (`senders`). The text goes after any that the writer had, or replaces their sample. The writer's
  name stays, unless it was blank or they were the sample (`writers`).
- *Only tested.* The reading tells stamps, senders, notices, links and the app's own messages apart,
  within the limits below. The right names count as the same, and the dialog makes its offer by
  them. The chosen senders are the ones brought in, cancelling changes nothing, and nothing else is
  left on the page or in storage.

**Nothing that someone makes is lost,** except as the limits below say.

- *Proved.* Undoing "Clear both" gives back a person's own text that was cleared, and keeps any text
  or name that was typed since. An unedited sample text is nobody's own, whatever name is over it,
  and Undo never joins it to a text that is (`writers`).
- *Only tested.* Texts, choices and strokes outlast a reload and a second tab.

The proofs don't show that the page never stops with an error, or that its work always ends. For
one, arithmetic could overflow with texts of over a hundred million words. Each place that the
search finds for a word is checked before it's used, and a bad one would stop the packing with an
error. The proof about painting trusts Stet's model of how a page runs. How the pour looks is only
tested.

## The rules in detail

### The texts

- The texts, the choices and each stroke of a drawing are kept in the browser, and are the same in
  every tab.
- A UTF-8 text file, or a sender's text from a chat, goes after what the writer has, with a blank
  line between. If they have their own side's sample letters, it replaces those, and the sample's
  name goes too unless it was changed.
- Undoing "Clear both" puts each text back in front of anything that was typed since, and keeps a
  name that was typed. It never joins either side's sample letters to someone's own text.

### Words

- A word is a run of letters and digits. Case and invisible marks don't matter, and accents do.
  "Don't" and "1,000" are one word each, "well-known" is two, and "cat", "cats" and "cat's" are all
  different. Each Chinese character counts as a word.
- A curled quote, a prime, ´ or a backtick serves as an apostrophe, which is only part of a word
  between a letter or digit and a letter.
- **Count emoji** is off until it's chosen. Each emoji is then a word like any other, even when it
  touches a letter or another emoji. A flag, a joined family or an emoji with a skin tone is one
  word, and different tones are different words. U+FE0F and U+FE0E, which ask for color or for none,
  make no difference.
- Digits, #, *, ©, ® and ™ are never emoji. So 7️⃣ is a number, which joins the letters and digits
  that it touches, and #️⃣ is no word.
- "Will" and "may" aren't little words while they're a word of either writer's name, in any case.
  Every use then counts, the verb too, unless it's set aside. A name frees no other little word.
- The card quotes up to six words on each side, and stops at `. ! ?` or a blank line, even one that
  holds spaces. A single line break, from Windows or not, reads as a space.

### Sizes, colors and places

- A word's rate is its count over the length of its text. Counts, lengths and rates come from the
  whole texts, including words that are skipped, set aside or left off.
- With the slider in the middle, a word's weight is the sum of its two rates. At the shared end it
  goes by the lower rate, and at the other end by the difference between them.
- A heavier word is never smaller, and no word is shrunk on its own to make it fit. The lightest all
  share a smallest size, so words of no weight fill the gaps.
- A word has one writer's color if their rate is more than twice the other's. An emoji keeps its own
  colors, if the font gives it any. The first writer's words gather on the left, and the second's on
  the right.
- A word "didn't fit", and is listed, if the search found no gap for it at the places and angles
  that it tries. The 800 heaviest are tried, and then twice as many for as long as most of the
  lightest quarter find a place. The rest are listed too. The others aren't shrunk to make way for a
  word that the empty container has no room for, though its weight counts, as the limits say.
- A very long word, of more than 20 letters and digits, has no say in the others' sizes. They're as
  large as they would be without it, it uses up none of their tries, and their 40 heaviest are
  placed first. It then goes in at the size for its weight if there's room, and is otherwise listed.
  If every word is that long, they're sized as any others are. With a number of words chosen it
  takes one of the places, so setting it aside lets in the next word, which can change the sizes.
- In a pour, the five largest words cross in turn, level and in sight, and no word jumps if it's
  interrupted. Words can pass over each other while they move. If the device asks for reduced
  motion, they go straight to their places.
- A reader's own text spacing applies to all of the page but the picture.
- If the browser's graphics process restarts, the picture or the drawing comes back by itself, and
  later pictures are the ones that a reload would give.

### Fewer words in the picture

- **Words in the picture** is All until 200, 100, 50 or 25 is chosen. The picture then keeps up to
  that many of the words that the writers use most, going by the sum of a word's two rates. A
  skipped or set-aside word takes no place.
- A tie goes by the characters' order in Unicode, as it does in the table. That's the alphabet for a
  to z, but "10" is before "9", and "été" and emoji are after "zoo". So the kept words are the
  table's first rows, as it's ordered with the slider in the middle.
- The same words are kept wherever the slider is, and in every container, which they fill as if they
  were the only words. A kept word that doesn't fit is listed, and isn't replaced.
- The rest are "left off", on the screen and in the saved picture. They aren't listed as not
  fitting, and the caption says how many there are. They can be picked from the table. With nothing
  picked, the card has the largest kept word.

### Chats

- A message starts on a line like `31/12/2026, 21:05 - Ann: text` or
  `[31/12/2026, 21:05:09] Ann: text`. The date is any three numbers parted by `/`, `.` or `-`. The
  comma and the seconds are optional, and AM or PM may follow a space. Any kind of space will do,
  and invisible marks before the sender and Windows line endings make no difference.
- The sender runs to the first colon that's followed by a space or the line's end. A stamped line
  with no sender is a notice, and is dropped. A line with no stamp belongs to the message or notice
  above, and lines before the first stamp are dropped.
- A closing `<This message was edited>` is taken out. A message that's then just `<Media omitted>`,
  `This message was deleted` or `You deleted this message` is dropped. So is one in the bracketed
  form whose text starts with the invisible U+200E.
- A link is taken out, from `http://`, `https://` or `www.` to the next space or line break. It can
  be in any case, and has to start where a word does, so "awww.look" stays. Blanks at a message's
  ends are trimmed, and one with nothing else left is dropped. Dropped messages count for nothing.
- The senders are listed by their numbers of messages, and ties go to whoever wrote first. Any two
  different ones can be chosen. With fewer than two, the page says why it can't go on.
- A writer with no name, or who was the sample, takes the first 40 characters of their sender's. Any
  other keeps their name, has it shown beside their choice, and is offered the first listed sender
  who has it. Case and blanks at the ends don't matter to that, and a sender's name is cut to 40
  characters. If both writers have one name, the first writer is served first. A writer with no
  match is offered the first listed sender who's left.
- Nothing changes until **Bring it in** is pressed. Each chosen sender's messages then go to their
  writer, in order, with a blank line between them. The export isn't kept, and nor is anything that
  other senders wrote.

### Drawings

- Loops close themselves and hold words. Other strokes stay as lines, such as whiskers. With the
  keyboard, the arrows move a pen, Space marks a corner and Enter ends the stroke. Undo takes back
  one stroke.
- Strokes that meet end to end in a ring make one outline, in any order and direction. Two ends meet
  when they're within 3% of the picture's width. A loop whose own ends meet is never part of a ring,
  and a ring that's too small to be a loop, such as an eye, stays as lines.
- Where more than two ends meet, the first ring to be finished gets the strokes, and a stroke is
  only ever in one ring. If a stroke could finish two at once, the outline goes on from where that
  stroke stopped, always to the nearest end that leads round.
- A loop covers what was drawn before it. A ring counts as drawn when its first stroke was.
- A blank pad opens on the container that was last drawn and poured into, unless it has just been
  wiped.

## Limits

### Keeping and clearing

- "Clear both" can be undone for ten seconds, and the texts are then gone, as private letters should
  be. But it leaves the words that were set aside, on the page and in storage.
- A reload ends the chance to undo a clear, a wipe or a stroke. A browser that's killed can lose the
  last minute's changes.
- A browser keeps about five million characters for both texts, which is some 200,000 short
  messages. A text that doesn't fit is shown, but the page says that it wasn't saved, and a reload
  brings back the one before. That can be the sample, which also stands in for a stored text that
  can't be read.
- The sample can stay as one writer, with nothing to mark it. It's only known while its text is the
  same to the letter. Once it's edited, even by a space, it counts as the person's own, and Undo
  joins it to their other writing.
- An RTF file is read as it is, so its codes become words.
- With 50,000 messages, each key that's typed in a text takes most of a second.

### Words and the picture

- Splitting and case don't depend on the language. So scripts with no spaces, such as Thai, aren't
  split, apart from Chinese. "Maße" and "Masse" are one word, and the Turkish "Işık" and "ışık" are
  two. The little words are English only.
- A Thai phrase can count as a very long word, so one short word can push such phrases out.
- Trying stops once the container is full, since the slider must stay quick. So a short, rare word
  can be listed though it might have squeezed in.
- A word that a tiny container has no room for still shrinks the others if it far outweighs them.
- Even with few words in the picture, those of no weight are tiny.
- Emoji are those of Unicode 17, and the places that it keeps for later ones. They're drawn with the
  device's font, so one that it lacks is an empty box, and one in color doesn't show whose it is.
- A browser's user style sheet outranks the page's. Its spacing can't reach the picture, but
  `font-size-adjust` or a font feature that it forces on a canvas can, on the screen.
- A double click on "Set aside" takes two words, and the card can cut off the word that it quotes.

### Reading chats

- A zipped export has to be unzipped first. Only UTF-8 text is read, one file at a time, and only in
  WhatsApp's two forms. Bringing a chat in has no Undo, and bringing it in twice counts it twice.
- A stamp has to start its line, and its time needs colons and two digits of minutes. So `21.05`,
  `9:05 p. m.` and another language's AM or PM aren't read as times. A line with an unknown stamp
  joins the message above, even if a third person wrote it.
- A stamped line that was pasted into a message starts a new one, and if it has no sender, the rest
  of that message is dropped.
- Only the app's English phrases are known. Another language's, such as `<Medien ausgeschlossen>`,
  come in as words, unless U+200E marks them in the bracketed form. So do any others, such as
  `IMG-1.jpg (file attached)`, and `<Media omitted>` with a caption below it. They can be edited out
  or set aside.
- A link in Chinese takes everything up to the next space. One with no space before it in Japanese
  or Thai is within a word, and stays.
- A notice that has a colon and a space in it is listed as if it had a sender. Two people with one
  name are one sender, and one whose name changed is two.
- Only a whole name matches a sender's, so "Ann" isn't "Ann Lee", and the offer can't tell "Bo" from
  "BO". Nor does it go by names that have just been cleared, so undoing a clear after a chat is
  brought in can join one person's text to the other's.

### Drawing

- Strokes that cross without their ends meeting make no ring, and a loop that's traced round and
  back holds nothing.
- After **Wipe** and **Not now**, the pad opens blank.

## The code

The page is in site/src.

| Job | Files |
|-|-|
| From a chat or a file to two texts | `stamp`, `chat`, `senders`, `offer`, `writers` |
| From texts to weighted words | `spelling`, `emoji`, `vocabulary`, `rates`, `ranking`, `keeping`, `little_words`, `excerpt` |
| From a drawing to a grid | `geometry`, `silhouette`, `shapes`, `sketch`, `loops`, `room` |
| Packing | `batch`, `ink`, `sizing`, `spots`, `packing`, `board`, `picture` |
| The proof that no word is lost | `accounting` |
| Motion | `scene`, `pour`, `player` |
| The canvas | `lettering`, `paint`, `surface`, `print` |
| State | `texts`, `keepsake`, `arranger` |
| Views | `app`, `stage`, `shelf`, `controls`, `sketchpad`, `word_card`, `texts_panel`, `chat_dialog`, `word_lists` |

Each file's tests are beside it, and word_limit.tests has the page's tests of **Words in the
picture**. Shared helpers are in page_steps.tests and fixtures.tests. The scripts in test/ open the
built site in Chromium, through test/page.mjs. They're JavaScript because a page test can't watch a
canvas being painted, or fill the browser's real storage.

The page uses Stet's look, data table, uploads, dialog, toasts, icons and undo. It leaves out some
parts that might have fitted.

- It has no **extra/zoomable**, because a drag on the picture already draws or scrolls the page. The
  canvas has spare pixels for the browser's own zoom.
- It has no **tooltips**, because they belong to elements, and the words are painted on a canvas.
  The card beside the picture does their job, and works by touch.
- A chat's senders have no **combobox** or **data table**, because there are usually two, in a fixed
  order. Nor do the five choices of Words in the picture need a combobox's search.
