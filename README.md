# Words Poured Into a Cat

A web page that packs two people's writing into a silhouette, to show which words they share and
which are their own. It's written in Stet, whose pages are experimental, and it has only been tried
in Chromium.

    stet run --watch    # serves it at http://127.0.0.1:8080, with Node 22.15 or later
    stet test           # the page tests need Chromium
    stet prove
    stet release        # writes the site to site/dist

## Using it

- It opens on some made-up letters. Press **Use your own**, and paste two texts or add text files.
- Choose a cat, a teapot, a heart or a whale, and the words pour across. Or **Draw** a container.
  Loops close themselves and hold words, and other strokes stay as lines, such as whiskers.
- Move the slider between **What they share** and **Their favorites**.
- Pick a word, in the picture or the table, to see its counts and where each writer first used it.
  **Set aside** takes it out of the picture.
- **Save the picture** downloads a PNG that's 2,800 pixels wide.

The texts, the drawing and the choices are kept in the browser, and are sent nowhere.

## How it reads the texts

- A word is a run of letters and digits. Case doesn't matter, and accents do. "Don't" and "1,000" are
  one word each, "well-known" is two, and "cat", "cats" and "cat's" are all different. Each Chinese
  character counts as a word, but other scripts that have no spaces, such as Thai, aren't split.
- A word's rate is its count over the length of its text. That length includes skipped words. The
  list of little words that can be skipped is English only.
- With the slider in the middle, a word's weight is the sum of its two rates. At the shared end it
  goes by the lower rate, and at the other end by the difference between them.
- A word has one writer's color if their rate is more than twice the other's. The first writer's
  words gather on the left, and the second's on the right.
- A heavier word is never smaller, and no word is shrunk on its own to make it fit. The lightest
  all share a smallest size, so words of no weight still fill the gaps.
- A word "didn't fit" if the search found no gap for it, at the places and angles that it tries.
  Only the 800 heaviest are tried, and the rest are listed too.

## The rules, and how they're checked

| Rule | Proved | Only tested |
|-|-|-|
| Settled words never overlap or cross the outline. | On a grid of 500 by 380 cells, no two packed words have a cell in common, and each has only cells that are open (`board.stet`, `packing.stet`). | That the open cells are inside the outline, that a word's cells cover its ink, and that it's painted there. Tests check those by plain geometry, and by reading the pixels of saved pictures. |
| Any word that can't fit is listed. | Every word that isn't skipped is ranked, and the list of those left out is exactly the ranked words that weren't packed (`ranking.stet`). | That the search finds room for words at all, tail included, and that the page shows the list. |
| Displayed counts match the texts exactly. | Once a text is split into words, each word's count and the text's length are exact, no word is missed or made up, and ranking keeps the counts (`vocabulary.stet`, `ranking.stet`). | The splitting, and the figures that the card and the table show. |
| The longer text gains no advantage. | Repeating either text changes no word's owner, and scales all the weights alike. Swapping the texts changes no weight. A word that's used at equal rates is never called one writer's (`rates.stet`). | That sizes follow the weights, and that a repeated text gives the very same picture. |

The proofs say nothing about a call whose arithmetic overflows, which takes texts of over a hundred
million words.

The pour is only tested: the five largest words cross in turn, level and in sight, and no word jumps
when it's interrupted. Words do pass over each other while they move. If the device asks for reduced
motion, they go straight to their places.

## The code

Everything is in site/src, with each file's tests beside it.

| Job | Files |
|-|-|
| From texts to weighted words | `spelling`, `vocabulary`, `rates`, `ranking`, `little_words`, `excerpt` |
| From a drawing to a grid | `geometry`, `silhouette`, `shapes`, `sketch`, `room` |
| Packing, in a worker | `ink`, `sizing`, `spots`, `packing`, `board`, `picture` |
| Motion | `scene`, `pour`, `player` |
| The canvas | `lettering`, `paint`, `surface`, `print` |
| State | `writers`, `keepsake`, `arranger` |
| Views | `app`, `stage`, `shelf`, `controls`, `sketchpad`, `word_card`, `texts_panel`, `word_lists` |

The page uses Stet's look, data table, uploads, toasts, icons and undo. It leaves out three parts
that might have fitted:

- **extra/zoomable**, because a drag on the picture already draws or scrolls the page. The canvas
  has spare pixels for the browser's own zoom.
- **Tooltips**, because they belong to elements, and the words are painted on a canvas. The card
  beside the picture does their job, and works by touch.
- **Dialogs**, because clearing the texts or wiping a drawing can be undone, so nothing has to ask.
