# Reviews

## 2027-01-09, at 9a5e134

I found one small bug, and no overlap, wrong count, panic or stall.

**Tried,** on the released site in Chromium:

- 70 random pairs of texts, with emoji, several scripts and very long words, across the word limits,
  the slider, and ready-made and drawn containers. Kept words, counts, colors and the order of sizes
  matched a separate model. The pixels on the screen and in the saved picture were clear, and
  repeating a text gave the same picture.
- 13 drawings by mouse, such as a star, a figure of eight and a ring of 60 dashes.
- Chats of 200,000 messages, of 1,024 senders and with a message of 60,000 lines, each in seconds.
  Texts of seven million words each, a word of 900,000 characters, and odd Unicode.
- Clearing twice and undoing twice, two tabs, full storage, a phone's width, and saving in mid-pour.

### Bug

**A word that the container has no room for still shrinks the others.** It's minor, since it takes a
tiny container and a word that far outweighs the rest.

- Input: give each writer "congratulations" 100 times, and then "joy joy joy joy hug". Draw a circle
  that's 7.6% of the pad's width across, and pour the words in.
- Right answer: "congratulations" is listed, and "joy" is as large as it is with that word set
  aside, which is 37 of the picture's units. README.md says that a word which the empty container
  has no room for doesn't shrink the others.
- What it did: "congratulations" is listed, but "joy" is 28.
- A worse case: Ann has "hahahahahahahahahaha" 300 times and then "tea tea tea tea jam", Bo has that
  long word once, and the container is a square that's 9% of the width. "tea" is 16 and "jam" is 14,
  where with the long word set aside they're 52 and 16.

### For the owner to decide

I saw each of these. None breaks a rule that a ticket gave, but each could hurt a user. The worst
is first.

1. **A chat can put each person's words under the other's name.** Name the writers Ann and Bo, and
   add a chat in which Bo writes "football" twice and Ann writes "violin" once. The dialog offers Bo
   as "First writer", since he sent more, and doesn't say that the first writer is Ann. Accept that,
   and the card calls "football" Ann's word and says that Bo never uses it. A second chat between
   the same two does likewise, and mixes their texts, with no Undo. Should the offer go by the
   names?
2. **The app's own phrases are counted as the writers' words.** `<Media omitted>` with a caption
   below it gives "Media" and "omitted". So does a bracketed `our beach {200E}image omitted`, with
   "image" and "omitted". `Missed voice call` and `null` come in from the dashed form. In a chat
   with many photos, those could take some of a mug's 25 places.
3. **A line that looks like a stamp drops the rest of a message, without a word.** Of the three
   lines "The plan", "12.05.2027 14:00 - Ceremony" and "then dinner and dancing", only "The plan"
   came in. That was in a bracketed export, whose own stamps never look like that.
4. **A chat that's too large to save can come back as half of the sample.** With 3 million
   characters from each sender, the page said that it couldn't save. After a reload, the keepsake
   was Ann and the sample's Tomás, with no warning.
5. **"Clear both" leaves the words that were set aside,** on the page and in storage, even after
   Undo has passed. Those may be the most private ones, and they're also left out of the next
   keepsake. A reload within Undo's ten seconds loses both texts.
6. **Choosing fewer words doesn't make them all readable on a mug.** With the sample, 25 words and
   "What they share", the smallest is still 10 units, or 1% of the picture's width. With only one
   text at that end, every word is 14 units in a nearly empty cat. And in the middle, 100 words
   leaves 4 that don't fit, where All leaves 2 of 289.
7. **Bringing the same chat in twice counts it twice,** with no warning and no Undo. A newer export
   of a chat has all of the old one in it.
8. **After a reload, a stray stroke can't be undone,** so the whole drawing has to be wiped. And
   after Wipe, Not now and Draw, the pad is blank, though README.md says that a blank pad opens on
   the last container.
9. **One short word can push Thai out of the picture.** With three Thai phrases and "ok", only "ok"
   fit. Thai isn't split, so each phrase is a very long word, and has no say in the sizes.

## 2027-01-09, a second review, at 778b7ca

I looked where the review above didn't, and found three bugs. None comes up in an ordinary visit,
but the first ruins the picture when it does. The code hasn't changed, so all of the above is still
open.

**Tried,** on the released site in Chromium, mostly with real mouse, key and touch events:

- 28 runs of 22 quick, random changes with the motion on, some of them from a second tab. Each ended
  on the very picture that a reload gave.
- The table's search and sorting, and picking 48 words at each of three screen sizes.
- Pasting, dropping text and files, Ctrl+Z, an input method, and empty, RTF and UTF-16 files.
- Storage that's blocked, a stored text and a chat that are cut short, and an unsaved text while
  another tab changes the choices.
- Going offline, freezing the tab in mid-pour, a restart of the graphics process, dark mode and a
  reader's own text spacing.
- Outlines that are retraced, overlap or leave the pad, 1,500 strokes, and a stroke of 12,000
  points. The slowest slider move took 6 seconds, with 5,000 Chinese characters in the whole pad.

### Bugs

**1. After the browser's graphics process restarts, new words overlap and cross the outline,** on
the screen and in the saved picture.

- Input: open the sample, and restart Chromium's GPU process, as a driver's reset would. I used the
  DevTools command `Browser.crashGpuProcess`, in `chromium --headless`. Wait eight seconds, and then
  untick "Skip little words".
- Right answer: the picture comes back, and its words are clear of each other. SPEC.md says that
  settled words never overlap or cross the outline.
- What it did: the picture first went blank, under the caption "287 words fit". After the untick,
  "the" lay over 57 other words. The saved picture had 239 overlaps and 9 words across a line, where
  without the restart it has none. The heart was as bad. Nothing warns of it, and a reload mends it.
- That happened every time with Chromium's default drawing here, which has no GPU. With an emulated
  one (`--use-angle=swiftshader --enable-unsafe-swiftshader --ignore-gpu-blocklist
  --enable-gpu-rasterization`), the picture only went blank until the next change. I had no real GPU
  to try.

**2. Undoing a clear mixes the sample into someone's own letter, if a name was typed over it.**

- Input: Ann's text is "my own letter". Press "Clear both" and "Load the sample", change the name
  Nell to Ann, and press Undo.
- Right answer: Ann has her 3 words, as she does if the name isn't touched. README.md says of this
  Undo, under Proved, that "the sample doesn't count as anyone's writing".
- What it did: Ann has 571 words, with all of Nell's letters after her own, where they're counted as
  hers. It also goes the other way: on a first visit, change Nell to Ann, press "Clear both", type
  "my own letter" and press Undo, and Nell's letters are in front of it.

**3. With a reader's own letter spacing, settled words overlap on the screen.** It's minor, and the
saved picture is clear.

- Input: open the sample with the style `* { letter-spacing: .12em !important }` added to the page,
  as a reading aid would. That's the spacing that WCAG 1.4.12 asks a page to allow.
- Right answer: no two words overlap, as SPEC.md says.
- What it did: "Biscuit" runs into "bad", "kitchen" into "Hello", and "morning" into "together" and
  "badly". The heart has three such pairs. Without the style, neither has any.

### For the owner to decide

I saw each of these too, and the worst is first.

1. **A third person's words can come in as a writer's.** In an otherwise ordinary export, the line
   `2/2/26, 9:05 p. m. - Cy: my secret` isn't a stamp, so it joins the message above, name and all.
   So does `[31/01, 20:00] Cy: my secret`, from messages that were copied into the chat. The dialog
   still says "Only these two senders' messages are kept". Should it warn of lines like those?
2. **The sample can stay in a real keepsake, with nothing to say that it's made up.** Add a file for
   just one writer, and the other is still Tomás, under "The two texts". Type one space in Nell's
   letters and then bring in a chat, and her letters stay in front of the sender's, under her name.
3. **A link in a Chinese message takes the rest of it.** Of
   `看这个https://example.com/a，我很想你，明天见`, only `看这个` came in, since no space follows.
4. **An outline that looks closed can hold nothing.** A square whose sides cross at the corners, or
   a circle of eight overlapping arcs, gets "Draw a larger loop", though it fills most of the pad. A
   circle that's traced round and then back in one stroke is accepted, and then no word fits.
5. **A stored text that can't be read turns into the sample, with no warning.** I cut Ann's short by
   hand, and the page opened on Nell and Bo.
6. **An RTF file that's dropped on a text is read as it is,** so `rtf1` and `fonttbl` become the
   writer's words. UTF-16 with no byte-order mark comes in as single letters. Neither is refused.
7. **A double click on "Set aside" takes out two words,** "love" and "Biscuit" in the sample, since
   the card moves on to the next. Both can be put back.
8. **The card can cut off the word that it's quoting,** as after a row of 40 emoji or six long
   German words. And a Chinese quotation runs on past `。`, `！` and `？`.
