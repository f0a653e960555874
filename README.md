# Words Poured Into a Cat

A web page that packs two people's writing into a silhouette, to show which words they share and
which are their own. It's written in Stet, whose pages are experimental, and it has only been tried
in Chromium.

    stet run --watch    # serves it at http://127.0.0.1:8080, with Node 22.15 or later
    stet test           # the page tests need Chromium, and --scripts checks the built site too
    stet prove
    stet release        # writes the site to site/dist

## Using it

- It opens on some made-up letters. Press **Use your own**, and paste two texts or add UTF-8 text
  files. Undoing a clear puts each text back in front of anything that was typed since. It keeps a
  name that was typed, and never joins the sample to someone's own text, whatever name is over it.
- Or press **Add a chat**, paste an exported WhatsApp chat or choose its file, and say which two of
  its senders are the writers. **Count emoji** makes each emoji a word, in any text.
- Choose a cat, a teapot, a heart or a whale, and the words pour across. Or **Draw** a container.
  Loops close themselves and hold words, and so do strokes that meet in a ring. Other strokes stay
  as lines, such as whiskers. With the keyboard, the arrows move a pen, Space marks a corner and
  Enter ends the stroke.
- Move the slider between **What they share** and **Their favorites**.
- For a small print, such as a mug or a card, choose fewer **Words in the picture**.
- Pick a word, in the picture or the table, to see its counts and where each writer first used it.
  **Let go** undims the others, and **Set aside** takes it out of the picture.
- **Save the picture** downloads a PNG that's 2,800 pixels wide.

The texts, the choices and each stroke of a drawing are kept in the browser, are the same in every
tab, and are sent nowhere. A blank pad opens on the container that was last drawn and poured into.

If the browser's graphics process restarts, the picture or the drawing comes back by itself, and
later pictures are the ones that a reload would give. A reader's own text spacing applies to all of
the page but the picture, which stays just as it is.

## How it reads the texts

- A word is a run of letters and digits. Case and invisible marks don't matter, and accents do.
  "Don't" and "1,000" are one word each, "well-known" is two, and "cat", "cats" and "cat's" are all
  different. A curled quote, a prime, ´ or a backtick serves as an apostrophe, which is only part of
  a word between a letter or digit and a letter. Each Chinese character counts as a word, but other
  scripts that have no spaces aren't split.
- A word's rate is its count over the length of its text. That length includes skipped words. The
  list of little words that can be skipped is English only.
- "Will" isn't a little word while it's a word of either writer's name, in any case, and nor is
  "may". Every use then counts, the verb too. It can still be set aside. A name frees no other
  little word.
- With the slider in the middle, a word's weight is the sum of its two rates. At the shared end it
  goes by the lower rate, and at the other end by the difference between them.
- A word has one writer's color if their rate is more than twice the other's. The first writer's
  words gather on the left, and the second's on the right.
- A heavier word is never smaller, and no word is shrunk on its own to make it fit. The lightest
  all share a smallest size, so words of no weight still fill the gaps.
- A word "didn't fit" if the search found no gap for it, at the places and angles that it tries.
  The 800 heaviest are tried, and then twice as many for as long as most of the lightest quarter
  find a place. The rest are listed too. A word that the empty container has no room for doesn't
  shrink the others to make way for it.
- A very long word, of more than 20 letters and digits, has no say in the others' sizes. They're as
  large as they would be with it set aside, it uses up none of their tries, and their 40 heaviest
  are placed first. It then goes in at the size for its weight if there's room, and is otherwise
  listed. If every word is that long, they're sized as any others are.
- The card quotes up to six words on each side, and stops at `. ! ?` or a blank line, even one that
  holds spaces. A single line break reads as a space. Windows line endings are the same.

### With Count emoji on

- It's off until it's chosen. Each emoji is then a word like any other, even when it touches a
  letter or another emoji. It keeps its own colors, if the font gives it any.
- A flag, a joined family or an emoji with a skin tone is one word, and different tones are
  different words. U+FE0F and U+FE0E, which ask for color or for none, make no difference.
- Digits, #, *, ©, ® and ™ aren't emoji. So a keycap reads the same either way: 7️⃣ is a number,
  which joins the letters and digits that it touches, and #️⃣ is no word.

### With fewer words in the picture

- **Words in the picture** is All until 200, 100, 50 or 25 is chosen. The picture then keeps that
  many words, those that the two writers use most, or all of them if there are no more than that.
- **"Use most" goes by the sum of a word's two rates,** and not by its counts, so that the longer
  text gains no advantage. A tie goes to the earlier word in the alphabet, as in the table. So the
  kept words are the table's first rows, as it's ordered with the slider in the middle.
- The same words are kept wherever the slider is, and in every container. The slider still sizes
  them, and they fill the container as if they were the only words.
- A skipped or set-aside word takes no place, so the next word comes in. A counted emoji takes a
  place like any word. So does a very long word, which still has no say in the other kept words'
  sizes. A kept word that doesn't fit is listed, and isn't replaced.
- The rest are left off, on the screen and in the saved picture. They aren't listed as not fitting,
  and the caption says how many there are. The table still has them, and picking one there shows its
  card. With nothing picked, the card has the largest kept word.
- The choice changes no count, no text's length and no word's owner.

## How it reads a chat

- A message starts on a line like `31/12/2026, 21:05 - Ann: text` or
  `[31/12/2026, 21:05:09] Ann: text`. The date is any three numbers parted by `/`, `.` or `-`. The
  comma and the seconds are optional, and AM or PM may follow a space. Any kind of space will do,
  and invisible marks before the sender and Windows line endings make no difference.
- The sender runs to the first colon that's followed by a space or the line's end. A stamped line
  with no sender is a notice, and is dropped. A line with no stamp belongs to the message or notice
  above, and lines before the first stamp are dropped.
- A closing `<This message was edited>` is taken out. A message that's then just `<Media omitted>`,
  `This message was deleted` or `You deleted this message` is dropped. So is one in the bracketed
  form whose text starts with the invisible U+200E.
- A link is taken out, from `http://`, `https://` or `www.` to the next space or line break. It can
  be in any case, and has to start where a word does, so "awww.look" stays. Blanks at a message's
  ends are trimmed, and one with nothing else left is dropped. Dropped messages count for nothing.
- The senders are listed by their numbers of messages, and ties go to whoever wrote first. Any two
  different ones can be chosen. With fewer than two, the page says why it can't go on. Nothing
  changes until **Bring it in** is pressed.
- A writer who will keep their name has it shown beside their choice, and is offered the first
  listed sender who has it. Case and blanks at the ends don't matter, and a sender's name is cut to
  40 characters. If both writers have one name, the first writer is served first. Any other writer
  is offered the first listed sender who's left.
- Each chosen sender's messages go into that writer's field, in order, with a blank line between
  them. They replace the sample, or else go after what's there. A writer with no name, or who was
  the sample, takes the first 40 characters of the sender's name.
- The export isn't kept, and nor is anything that other senders wrote.

## How it reads a drawing

- Strokes that meet end to end in a ring make one outline, in any order and direction. Two ends meet
  when they're within 3% of the picture's width. Undo still takes back one stroke.
- A loop whose own ends meet is never part of a ring. A ring that's too small to be a loop, such as
  an eye, stays as lines.
- **Where more than two ends meet, the first ring to be finished gets the strokes,** and a stroke is
  only ever in one ring. If a stroke could finish two at once, the outline goes on from where that
  stroke stopped, always to the nearest end that leads round.
- A loop covers what was drawn before it. A ring counts as drawn when its first stroke was.

## Limits

- Trying stops once the container is full, since the slider must stay quick. So a short, rare word
  can be listed though it might have squeezed in.
- Splitting and case don't depend on the language. So Thai isn't split, "Maße" and "Masse" are one
  word, and the Turkish "Işık" and "ışık" are two.
- Ties go by the characters' order in Unicode, in the table and for the last place in a picture.
  That's the alphabet for a to z, but "10" is before "9", and "été" and emoji are after "zoo".
- With a number of words chosen, setting a very long word aside lets the next word in, which can
  change the others' sizes.
- "Clear both" can be undone for ten seconds, and the texts are then gone, as private letters should
  be. A browser that's killed can lose the last minute's changes.
- **The sample is only known while its text is the same to the letter.** Once it's edited, even by a
  space, it counts as the person's own, and Undo joins it to their other writing.
- **A zipped export has to be unzipped first.** Only UTF-8 text is read, one file at a time, and
  only in WhatsApp's two forms. A stamp has to start its line, and its time needs colons and two
  digits of minutes. So `21.05`, `9:05 p. m.` and another language's AM or PM aren't read as times.
- **Only the app's English phrases are known.** Another language's, such as
  `<Medien ausgeschlossen>`, come in as words, unless U+200E marks them in the bracketed form. So do
  any others, such as `IMG-1.jpg (file attached)`, and `<Media omitted>` with a caption below it.
  They can be edited out or set aside.
- A notice that has a colon and a space in it is listed as if it had a sender. Two people with one
  name are one sender, and one whose name changed is two. A stamped line that was pasted into a
  message starts a new one. A link with no space before it in Japanese or Thai is within a word.
- **Only a whole name matches a sender's.** "Ann" isn't "Ann Lee", so check the offer if the names
  differ. The offer can't tell "Bo" from "BO". Nor does it go by names that have just been cleared,
  so undoing a clear after a chat is brought in can join one person's text to the other's.
- Bringing a chat in has no Undo, and bringing it in twice counts it twice.
- A browser keeps about five million characters for both texts, which is some 200,000 short
  messages. A text that doesn't fit is still shown, but the page says that it wasn't saved, and a
  reload brings back the one before. With 50,000 messages, each key that's typed in a text takes
  most of a second.
- A browser's user style sheet outranks the page's. Its spacing still can't reach the picture, but
  `font-size-adjust` or a font feature that it forces on a canvas can, on the screen.
- Emoji are those of Unicode 17, and the places that it keeps for later ones. They're drawn with the
  device's font, so one that it lacks is an empty box, and one in color doesn't show whose it is.

## The rules, and how they're checked

Only a part of each rule is proved, and the proofs are about the separate steps, such as counting
and packing. For every rule, it's only tested that the page gives those steps the right texts and
choices, joins them up, and shows their answers. The names in brackets are files in site/src.

### Settled words never overlap or cross the outline

**Proved.** The picture is divided into 500 by 380 cells, and each word is given cells that are
worked out from its shape, size and angle. No two words share a cell, and each has only cells that
are marked as inside the container (`board`, `packing`, `spots`). A settled word keeps the place,
size and angle that it was packed at (`picture`, `player`), and picking one moves none (`scene`).
Tracing a word's shape from its pixels misses none that's at least a sixteenth opaque (`ink`).

**Only tested.** That the cells match what's painted: the marked ones lie inside the outline, and a
word's cells cover all its ink. Tests check that by plain geometry, and by reading the pixels of the
screen and of saved pictures. They try long words, tall accents and several scripts in every
ready-made container and a drawn one, and emoji in the ready-made ones. A script that the test
machine has no font for is only tried as empty boxes. Which strokes make an outline is only tested
too, with outlines that are cut up and shuffled at random. So are a reader's own styles, and a
restart of the graphics process, which has never been tried with a real GPU.

### Any word that can't fit is listed

**Proved.** Each kept word is either in the picture or listed as not fitting, just once, and no
other word is in either. On All, every word is kept unless it's skipped or set aside (`accounting`).
Once the motion stops, each word of the latest picture is sent to be painted, once (`player`,
`paint`).

**Only tested.** That words find room at all: a picture that listed every word would pass the
proofs. Tests check that the tail is filled, that the search misses no spot that it should try, and
that no bare patch is left while words are listed. They also check that a painted word can be seen,
and that "Show all" lists every word, with over 7,000.

### A picture with fewer words keeps those that are used most

**Proved.** No more words are kept than the limit, and none that's skipped or set aside. Any other
word is only left off if every place is taken by a word that's used more, going by the sum of its
two rates, or that wins a tie with it. The limit changes no word's counts, rates or weight, and with
no limit every word stays (`keeping`). The slider and the container have no say in which words are
kept (`accounting`).

**Only tested.** That each choice gives the limit that it names, and is stored. The caption's
numbers, the card, and that the table and the lengths stay as they were. That the kept words are
laid out just as they would be with the rest set aside, and that repeating a text keeps the same
words.

### Displayed counts match the texts exactly

**Proved.** Once a text is split into words, each word's count and the text's length are exact. No
word is missed, made up or given twice, and each has a spelling that a writer used for it
(`vocabulary`, `ranking`). The splitting counts no part of a text twice. It misses no a to z, A to Z
or 0 to 9, and never cuts a run of them. No word holds an ASCII space or sign, other than `' . , :`
and a backtick. A backtick never begins or ends a word, and in one it's never followed by any ASCII
but a letter (`spelling`). All of that holds with emoji counted or not.

**Only tested.** Which spellings are the same word, even "Cat" and "cat". How the splitting treats
`' . , :`, backticks, accents, other scripts and emoji. Every character in Unicode is tried, and so
are mixtures of flags, tones and families. Every text of up to five characters from a set of eleven
is compared with a plain model. Also only tested are the figures on the card and in the table, the
card's quotations, which word a click picks, and when "will" and "may" are skipped.

### A chosen sender's words reach their writer, and nothing else from the chat does

"Their writer" is the one that's chosen in the dialog.

**Proved.** If two senders have the names that the writers will keep, each writer is offered one who
has theirs. The offer is always two different senders, picked in the order that's given above
(`offer`). Once a chat is read into messages, a sender's text has just their own, each once, in
order and with a blank line between. Each sender is listed once, with their true count, by that
count and then by who wrote first (`senders`). The text goes after any that the writer already had,
or replaces the sample. The writer's name stays, unless it was blank or they were the sample
(`writers`).

**Only tested.** The reading itself: what's a stamp, a sender, a notice, a link or the app's own
message. It can drop real words or let the app's phrases in, as Limits says. Tests make up chats in
which each word is different, and see where each one ends up. They also check that the two chosen
senders are the ones brought in, that cancelling changes nothing, and that nothing else is left on
the page or in storage. Which names count as the same is only tested too, and so is that the dialog
shows the kept names and makes its offer by them.

### A very long word never makes another word smaller

**Proved.** The picture's scale is chosen, and a first group of words is placed, as if the words
that are marked as very long weren't there. None of that group is then moved or dropped, and every
word is sized by that scale and its share of the weight (`packing`).

**Only tested.** That the right words are marked, that they change no other word's share, and that
the same shorter words are tried. That the first group is the 40 heaviest. Tests compare each word's
size with its size when the long ones are set aside.

### The longer text gains no advantage

**Proved.** Multiplying one text's counts and length, as repeating it does, changes no word's owner
and scales all the weights alike. Swapping the texts changes no weight. A word that's used at equal
rates is never called one writer's (`rates`). Each word in the picture has the owner that its rates
give (`picture`).

**Only tested.** That sizes go by those weights, and a heavier word is never smaller. That each
owner's words are painted in their color, and that a repeated text gives the very same picture.

### Nothing that someone makes is lost

The exceptions are in Limits. A reload also ends the chance to undo a clear, a wipe or a stroke.

**Proved.** Undoing "Clear both" gives back a person's own text that was cleared, and keeps any text
or name that was typed since. An unedited sample text is nobody's own, whatever name is over it, and
Undo never joins it to a text that is (`writers`).

**Only tested.** Everything about saving: that texts and strokes outlast a reload and a second tab.

### Where the proofs stop

They don't show that the page never stops with an error, or that its work always ends. For one,
arithmetic could overflow with texts of over a hundred million words. Each place that the search
finds for a word is checked before it's used, and a bad one would stop the packing with an error.
The proof about painting trusts Stet's model of how a page runs.

How the pour looks is only tested: the five largest words cross in turn, level and in sight, and no
word jumps when it's interrupted. Words do pass over each other while they move. If the device asks
for reduced motion, they go straight to their places.

## The code

The page is in site/src, with each file's tests beside it. test/settled-words.mjs opens the built
site in Chromium with two long texts, notes each word that's painted, and checks its pixels, color
and size. test/long-words.mjs compares the sizes with and without a very long word. test/emoji.mjs
checks the pixels of emoji, on the screen and in the saved picture, and test/fewer-words.mjs which
words are in both when a number is chosen. test/graphics-restart.mjs compares the pixels with and
without a restart, and test/reader-styles.mjs with and without a reader's styles. They're JavaScript
because a page test can't watch a canvas being painted. test/long-chat.mjs times 50,000 messages,
and looks through the browser's real storage.

| Job | Files |
|-|-|
| From a chat or a file to two texts | `stamp`, `chat`, `senders`, `offer`, `writers` |
| From texts to weighted words | `spelling`, `emoji`, `vocabulary`, `rates`, `ranking`, `keeping`, `little_words`, `excerpt` |
| From a drawing to a grid | `geometry`, `silhouette`, `shapes`, `sketch`, `loops`, `room` |
| Packing, in a worker | `batch`, `ink`, `sizing`, `spots`, `packing`, `board`, `picture` |
| The proof that no word is lost | `accounting` |
| Motion | `scene`, `pour`, `player` |
| The canvas | `lettering`, `paint`, `surface`, `print` |
| State | `texts`, `keepsake`, `arranger` |
| Views | `app`, `stage`, `shelf`, `controls`, `sketchpad`, `word_card`, `texts_panel`, `chat_dialog`, `word_lists` |

The page uses Stet's look, data table, uploads, dialog, toasts, icons and undo. It leaves out these
parts, which might have fitted:

- **extra/zoomable**, because a drag on the picture already draws or scrolls the page. The canvas
  has spare pixels for the browser's own zoom.
- **Tooltips**, because they belong to elements, and the words are painted on a canvas. The card
  beside the picture does their job, and works by touch.
- **A combobox and a data table for a chat's senders**, because there are usually two, in an order
  that's fixed. A plain list and the browser's own selects do, and suit a phone.
- **A combobox for Words in the picture**, because five fixed choices need no search.
