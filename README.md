# Words Poured Into a Cat

A web page that packs two people's writing into a silhouette, to show which words they share and
which are their own. It's written in Stet, whose pages are experimental, and it has only been tried
in Chromium.

    stet run --watch    # serves it at http://127.0.0.1:8080, with Node 22.15 or later
    stet test           # the page tests need Chromium, and --scripts checks the built site too
    stet prove
    stet release        # writes the site to site/dist

## Using it

- It opens on some made-up letters. Press **Use your own**, and paste two texts or add text files.
- Choose a cat, a teapot, a heart or a whale, and the words pour across. Or **Draw** a container.
  Loops close themselves and hold words, and other strokes stay as lines, such as whiskers.
- Move the slider between **What they share** and **Their favorites**.
- Pick a word, in the picture or the table, to see its counts and where each writer first used it.
  **Set aside** takes it out of the picture.
- **Save the picture** downloads a PNG that's 2,800 pixels wide.

The texts, the drawing and the choices are kept in the browser, and are sent nowhere.

## How it reads the texts

- A word is a run of letters and digits. Case and invisible marks don't matter, and accents do.
  "Don't" and "1,000" are one word each, "well-known" is two, and "cat", "cats" and "cat's" are all
  different. Each Chinese character counts as a word, but other scripts that have no spaces, such as
  Thai, aren't split.
- A word's rate is its count over the length of its text. That length includes skipped words. The
  list of little words that can be skipped is English only.
- With the slider in the middle, a word's weight is the sum of its two rates. At the shared end it
  goes by the lower rate, and at the other end by the difference between them.
- A word has one writer's color if their rate is more than twice the other's. The first writer's
  words gather on the left, and the second's on the right.
- A heavier word is never smaller, and no word is shrunk on its own to make it fit. The lightest
  all share a smallest size, so words of no weight still fill the gaps.
- A word "didn't fit" if the search found no gap for it, at the places and angles that it tries.
  Only the 800 heaviest are tried, and the rest are listed too.

## The rules, and how they're checked

### Settled words never overlap or cross the outline

**Proved.** On a grid of 500 by 380 cells, every packed word has some cells, all of them are open,
and no other word has any of them. They're the cells that were worked out from the ink that came
with that word, at its size and angle (`board`, `packing`, `spots`). The boxes that are traced from
a picture of a word hold each of its pixels that's at least a sixteenth opaque (`ink`). A settled
word is given the place, size and angle that it was packed at (`picture`, `player`), and picking one
moves none (`scene`).

**Only tested.** That the open cells are inside the outline, and that a word's cells cover its
boxes, which tests check by plain geometry. That the browser's picture of a word has all its ink, or
else the one box that's used in its place does, and that the word is painted where it should be.
Tests read the pixels of saved pictures and of the screen for those, in every ready-made container
and a drawn one, with long words, tall accents and several scripts. They use the fonts of the
machine that runs them, so a script that it has no font for is only tried as empty boxes.

### Any word that can't fit is listed

**Proved.** Each counted word that isn't skipped is either in the picture or in its list of those
left out, just once, and nothing else is in either (`accounting`, which follows a word through
`ranking`, `packing` and `picture`). When the motion stops, the scene has all the words of the last
picture that it was given (`player`). Painting a scene hands each of its words to the routine that
writes one, and makes no extra call (`paint`).

**Only tested.** That the page joins those steps up, since a proof can't follow them into the
worker: `arrange` has a tested claim, which page tests check on each picture. That a word which is
written can be seen, and that "Show all" lists every word, which is tried with over 7,000. That the
search finds room at all, tail included, and misses no spot that it should try.

### Displayed counts match the texts exactly

**Proved.** The words that are found are pieces of the text, in order, and no piece is counted
twice. No ASCII letter or digit is missed, no word ends between two of them, and none holds an ASCII
space or sign other than `' . , :` (`spelling`). From there, each word's count and the text's length
are exact, and no word is missed or made up. A word is shown in a spelling that a writer used for
that very word (`vocabulary`). Ranking keeps the counts and the spelling, and has no word twice
(`ranking`).

**Only tested.** The rest of the splitting: what those four signs and the characters beyond ASCII
do, and which spellings are the same word. Every character in Unicode is tried, and every text of up
to five characters from a set of ten is compared with a plain model. The figures that the card and
the table show are only tested too.

### The longer text gains no advantage

**Proved.** Multiplying one text's counts and length, as repeating it does, changes no word's owner
and scales all the weights alike. Swapping the texts changes no weight. A word that's used at equal
rates is never called one writer's (`rates`). One scale sets every size in a picture (`packing`),
and each word is marked with the owner that its rates give (`picture`).

**Only tested.** That a heavier word is never smaller, that each owner's words are painted in their
color, and that a repeated text gives the very same picture.

### Where the proofs stop

They say nothing about a call that panics or never ends. Arithmetic would overflow with texts of
over a hundred million words. The packing checks on every call that the board accepts the place that
the search found, and would panic if it didn't. The proof about painting takes it that the page's
runtime behaves as Stet's model of it says.

How the pour looks is only tested: the five largest words cross in turn, level and in sight, and no
word jumps when it's interrupted. Words do pass over each other while they move. If the device asks
for reduced motion, they go straight to their places.

## The code

The page is in site/src, with each file's tests beside it. test/settled-words.mjs opens the built
site in Chromium with two long texts, notes each word that's painted, and checks its pixels, color
and size. It's JavaScript because a page test can't watch a canvas being painted.

| Job | Files |
|-|-|
| From texts to weighted words | `spelling`, `vocabulary`, `rates`, `ranking`, `little_words`, `excerpt` |
| From a drawing to a grid | `geometry`, `silhouette`, `shapes`, `sketch`, `room` |
| Packing, in a worker | `ink`, `sizing`, `spots`, `packing`, `board`, `picture` |
| The proof that no word is lost | `accounting` |
| Motion | `scene`, `pour`, `player` |
| The canvas | `lettering`, `paint`, `surface`, `print` |
| State | `writers`, `keepsake`, `arranger` |
| Views | `app`, `stage`, `shelf`, `controls`, `sketchpad`, `word_card`, `texts_panel`, `word_lists` |

The page uses Stet's look, data table, uploads, toasts, icons and undo. It leaves out three parts
that might have fitted:

- **extra/zoomable**, because a drag on the picture already draws or scrolls the page. The canvas
  has spare pixels for the browser's own zoom.
- **Tooltips**, because they belong to elements, and the words are painted on a canvas. The card
  beside the picture does their job, and works by touch.
- **Dialogs**, because clearing the texts or wiping a drawing can be undone, so nothing has to ask.
