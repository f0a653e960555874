# Reviews

## 2027-01-09, at 9a5e134

I found one small bug, and no overlap, wrong count, panic or stall.

**Tried,** on the released site in Chromium:

- 70 random pairs of texts, with emoji, several scripts and very long words, across the word limits,
  the slider, and ready-made and drawn containers. Kept words, counts, colors and the order of sizes
  matched a separate model. The pixels on the screen and in the saved picture were clear, and
  repeating a text gave the same picture.
- 13 drawings by mouse, such as a star, a figure of eight and a ring of 60 dashes.
- Chats of 200,000 messages, of 1,024 senders and with a message of 60,000 lines, each in seconds.
  Texts of seven million words each, a word of 900,000 characters, and odd Unicode.
- Clearing twice and undoing twice, two tabs, full storage, a phone's width, and saving in mid-pour.

### Bug

**A word that the container has no room for still shrinks the others.** It's minor, since it takes a
tiny container and a word that far outweighs the rest.

- Input: give each writer "congratulations" 100 times, and then "joy joy joy joy hug". Draw a circle
  that's 7.6% of the pad's width across, and pour the words in.
- Right answer: "congratulations" is listed, and "joy" is as large as it is with that word set
  aside, which is 37 of the picture's units. README.md says that a word which the empty container
  has no room for doesn't shrink the others.
- What it did: "congratulations" is listed, but "joy" is 28.
- A worse case: Ann has "hahahahahahahahahaha" 300 times and then "tea tea tea tea jam", Bo has that
  long word once, and the container is a square that's 9% of the width. "tea" is 16 and "jam" is 14,
  where with the long word set aside they're 52 and 16.

### For the owner to decide

I saw each of these. None breaks a rule that a ticket gave, but each could hurt a user. The worst
is first.

1. **A chat can put each person's words under the other's name.** Name the writers Ann and Bo, and
   add a chat in which Bo writes "football" twice and Ann writes "violin" once. The dialog offers Bo
   as "First writer", since he sent more, and doesn't say that the first writer is Ann. Accept that,
   and the card calls "football" Ann's word and says that Bo never uses it. A second chat between
   the same two does likewise, and mixes their texts, with no Undo. Should the offer go by the
   names?
2. **The app's own phrases are counted as the writers' words.** `<Media omitted>` with a caption
   below it gives "Media" and "omitted". So does a bracketed `our beach {200E}image omitted`, with
   "image" and "omitted". `Missed voice call` and `null` come in from the dashed form. In a chat
   with many photos, those could take some of a mug's 25 places.
3. **A line that looks like a stamp drops the rest of a message, without a word.** Of the three
   lines "The plan", "12.05.2027 14:00 - Ceremony" and "then dinner and dancing", only "The plan"
   came in. That was in a bracketed export, whose own stamps never look like that.
4. **A chat that's too large to save can come back as half of the sample.** With 3 million
   characters from each sender, the page said that it couldn't save. After a reload, the keepsake
   was Ann and the sample's Tomás, with no warning.
5. **"Clear both" leaves the words that were set aside,** on the page and in storage, even after
   Undo has passed. Those may be the most private ones, and they're also left out of the next
   keepsake. A reload within Undo's ten seconds loses both texts.
6. **Choosing fewer words doesn't make them all readable on a mug.** With the sample, 25 words and
   "What they share", the smallest is still 10 units, or 1% of the picture's width. With only one
   text at that end, every word is 14 units in a nearly empty cat. And in the middle, 100 words
   leaves 4 that don't fit, where All leaves 2 of 289.
7. **Bringing the same chat in twice counts it twice,** with no warning and no Undo. A newer export
   of a chat has all of the old one in it.
8. **After a reload, a stray stroke can't be undone,** so the whole drawing has to be wiped. And
   after Wipe, Not now and Draw, the pad is blank, though README.md says that a blank pad opens on
   the last container.
9. **One short word can push Thai out of the picture.** With three Thai phrases and "ok", only "ok"
   fit. Thai isn't split, so each phrase is a very long word, and has no say in the sizes.
