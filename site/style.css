@import "stet/look";

@palette { color: #4a3f86; gray: warm }

/* paint.stet has the same colors, for the canvas. */
:root {
  --paper: #f7f0e3;
  --sheet: #fffcf5;
  --night: #221d3a;
  --gilt: #c29a52;
  --edge: #e2d5bc;
  --font-heading: "Iowan Old Style", "Palatino Linotype", Palatino, Georgia, serif;
  --radius: 10px;
}

/* Each writer has a bright color for the dark silhouette, and a deep one for text on paper. */
.first { --bright: #7fd4e0; --deep: #14677a }
.shared { --bright: #fbeccb; --deep: #221d3a }
.second { --bright: #ff9478; --deep: #ab3a1e }

body { background: var(--paper) }

h1, h2, h3 { color: var(--night); font-family: var(--font-heading); letter-spacing: 0 }

.swatch {
  display: inline-block;
  flex: none;
  width: 0.9rem;
  height: 0.9rem;
  border: 2px solid var(--night);
  border-radius: 50%;
  background: var(--bright);
}

/* The frame */

.page {
  display: grid;
  grid-template-columns: minmax(0, 1fr) 22.5rem;
  gap: 0.75rem 2rem;
  max-width: 90rem;
  margin: 0 auto;
  padding: 1.1rem 2rem 4rem;
  background: none;
}

.masthead {
  display: flex;
  grid-column: 1 / -1;
  gap: 0.75rem;
  align-items: center;
  justify-content: space-between;

  h1 { font-size: 1.9rem; line-height: 1.15 }
  p { color: var(--muted-foreground) }
}

aside { display: flex; flex-direction: column; gap: 0.75rem; min-width: 0 }

aside > section, .lists > section {
  padding: 0.9rem 1rem;
  border: 1px solid var(--edge);
  border-radius: 14px;
  background: var(--sheet);
}

/* The picture and its controls */

.easel {
  display: grid;
  grid-template-columns: auto minmax(0, 1fr);
  gap: 0.4rem 0.75rem;
  align-content: start;
  justify-items: center;

  > * { grid-column: 2 }
}

.easel > .shelf {
  display: grid;
  grid-area: 1 / 1;
  gap: 0.4rem;
  align-content: center;

  > span { color: var(--muted-foreground); font: italic 1rem var(--font-heading); text-align: center }

  button {
    display: grid;
    gap: 0.15rem;
    justify-items: center;
    padding: 0.5rem 0.5rem 0.3rem;
    border: 1px solid transparent;
    border-radius: 12px;
    font-size: 0.85rem;
  }

  button:hover { border-color: var(--edge) }
  button[aria-pressed="true"] { border-color: var(--gilt); background: var(--sheet) }
  svg { width: 3.6rem; height: 2.75rem }
  #draw svg { padding: 0.4rem; color: var(--night); stroke-width: 1.5 }
  polygon, polyline { stroke: var(--gilt); stroke-width: 14; stroke-linejoin: round }
  polygon { fill: var(--night) }
  polyline { fill: none }
}

/* The picture is as large as it can be with its controls still in the window. */
.stage { position: relative; width: min(100%, max(30rem, (100vh - 13.5rem) * 1000 / 760)) }
.stage canvas { display: block; width: 100%; aspect-ratio: 1000 / 760; cursor: pointer }

/* Words are measured off the page, so a reader's font settings mustn't reach them on it. */
.stage canvas { font: initial !important }

.pad canvas {
  border-radius: 14px;
  outline: 1px dashed var(--gilt);
  background: radial-gradient(var(--edge) 1.2px, transparent 1.4px) center / 24px 24px var(--sheet);
  cursor: crosshair;
  touch-action: none;
}

/* The keyboard's pen and its instructions only show while the keyboard is in use. */
.pad { border-radius: 14px }
.pad:not(:focus-visible) :is(.pen, #pen-keys) { display: none }
.pen, #pen-keys { position: absolute; pointer-events: none }

.pen {
  width: 0.9rem;
  height: 0.9rem;
  border: 2px solid var(--night);
  border-radius: 50%;
  background: var(--gilt);
  translate: -50% -50%;
}

#pen-keys {
  inset: 0.4rem 0.4rem auto;
  width: fit-content;
  margin-inline: auto;
  padding: 0.1rem 0.7rem;
  border-radius: 1rem;
  background: var(--paper);
  font-size: 0.85rem;
}

.invitation {
  position: absolute;
  inset: 0;
  display: grid;
  place-items: center;
  color: var(--muted-foreground);
  font: italic 1.6rem var(--font-heading);
  pointer-events: none;
}

.tools { display: flex; flex-wrap: wrap; gap: 0.5rem; justify-content: center; padding-bottom: 1rem }

.key { display: flex; flex-wrap: wrap; gap: 0.2rem 2rem; align-items: center; justify-content: center }
.caption { color: var(--muted-foreground); font-size: 0.85rem }

.legend {
  display: flex;
  flex-wrap: wrap;
  gap: 0 1.4rem;
  justify-content: center;
  margin: 0;
  padding: 0;
  font: bold 1.05rem var(--font-heading);
  overflow-wrap: anywhere;

  li { display: flex; gap: 0.4rem; align-items: center; margin: 0; color: var(--deep) }
}

.emphasis {
  display: grid;
  grid-template-columns: auto minmax(0, 1fr) auto;
  gap: 0 0.4rem;
  align-items: center;
  width: min(100%, 42rem);

  button { font: italic 1.1rem var(--font-heading) }
  p { grid-column: 1 / -1; color: var(--muted-foreground); font-size: 0.85rem; text-align: center }
}

/* The closer look at a word. Its height never changes, so nothing jumps as the pointer moves. */

.word-card {
  display: grid;
  grid-template-columns: minmax(0, 1fr);
  gap: 0.35rem;
  height: 14.6rem;
  scroll-margin-top: 8rem;

  header, footer { display: flex; gap: 0.5rem; align-items: center; justify-content: space-between }
  footer { margin: -0.3rem -0.5rem -0.5rem 0; color: var(--muted-foreground) }
  h2, b, .verdict { overflow: hidden; text-overflow: ellipsis; white-space: nowrap }
  h2 { margin: 0; color: var(--deep); font-size: 1.8rem; line-height: 1.25 }
}

.word-card.waiting {
  align-content: center;
  padding: 2.5rem;
  color: var(--muted-foreground);
  font: italic 1.1rem var(--font-heading);
  text-align: center;
}

.verdict {
  flex: none;
  max-width: 50%;
  padding: 0.1rem 0.7rem;
  border-radius: 1rem;
  background: var(--night);
  color: var(--bright);
  font: bold 0.9rem/1.5 var(--font-heading);
}

.usage {
  display: grid;
  grid-template-columns: minmax(0, 1fr) auto;
  gap: 0.15rem 0.5rem;
  align-items: baseline;

  b { color: var(--deep); font: bold 1.05rem var(--font-heading) }
  .figures { font-size: 0.85rem; font-variant-numeric: tabular-nums }
  .bar, p { grid-column: 1 / -1 }
  .bar { height: 5px; border-radius: 3px; background: var(--paper) }
  .bar div { height: 100%; border-radius: inherit; background: var(--deep); transition: width 0.2s }
  mark { padding: 0; background: none; color: var(--deep); font-weight: bold }

  p {
    height: 2.5em;
    overflow: hidden;
    color: var(--muted-foreground);
    font: italic 0.95rem/1.25 var(--font-heading);
  }
}

/* The two texts */

.texts {
  display: flex;
  flex: 1;
  flex-direction: column;
  gap: 0.6rem;

  header { display: flex; flex-wrap: wrap; gap: 0.3rem; align-items: center; justify-content: end }
  h2 { margin: 0 auto 0 0; font-size: 1.2rem }
}

.writer {
  display: flex;
  flex: 1;
  flex-direction: column;
  gap: 0.2rem;
  padding: 0;
  border: 0;

  textarea {
    flex: 1;
    min-height: 5.5rem;
    max-height: none;
    font: 1rem/1.35 var(--font-heading);
    field-sizing: fixed;
    resize: none;
  }
}

.word-limit {
  display: flex;
  gap: 0.6rem;
  align-items: center;

  select { width: auto }
}

.set-aside {
  display: flex;
  flex-wrap: wrap;
  gap: 0.3rem;
  align-items: center;

  button { max-width: 100% }
  s { overflow: hidden; text-overflow: ellipsis }
}

.byline {
  display: flex;
  gap: 0.35rem;
  align-items: center;

  input {
    flex: 1;
    min-width: 0;
    padding-inline: 0.3rem;
    border-color: transparent;
    background: none;
    box-shadow: none;
    color: var(--deep);
    font: bold 1.1rem var(--font-heading);
  }

  input:hover, input:placeholder-shown { border-color: var(--edge) }
  .length { white-space: nowrap }
}

/* Adding a chat */

dialog.chat {
  overflow-wrap: anywhere;

  .drop-zone { display: grid; gap: 0.5rem; justify-items: start; padding: 0; border: 0 }
  textarea { width: 100%; height: 8rem; field-sizing: fixed; resize: none }
  .alert { display: grid; gap: 0.3rem; justify-items: start }
  .list { max-height: 12rem; overflow-y: auto }
  .list li { flex-wrap: nowrap }
  .list span { margin-inline-start: auto; white-space: nowrap }
  .columns { --column-width: 10rem; --gap: 0.75rem; align-items: end }
  select { width: 100%; min-width: 0 }
}

/* The lists below the picture */

.lists {
  display: grid;
  grid-column: 1 / -1;
  grid-template-columns: minmax(0, 1fr);
  gap: 1rem;
  margin-top: 1.25rem;

  > section { padding: 1.1rem 1.25rem }
  h2 { margin: 0; font-size: 1.3rem }
  h2 + p { margin: 0.15rem 0 0.8rem }
}

.chips {
  display: flex;
  flex-wrap: wrap;
  gap: 0.3rem;
  margin: 0 0 0.6rem;
  padding: 0;
  list-style: none;

  li {
    max-width: 100%;
    margin: 0;
    padding: 0.1rem 0.65rem;
    border-radius: 0.9rem;
    background: var(--night);
    color: var(--bright);
    font: bold 0.95rem/1.5 var(--font-heading);
    overflow-wrap: anywhere;
  }
}

/* Narrower windows */

@media (max-width: 72rem) {
  .easel { grid-template-columns: minmax(0, 1fr) }
  .easel > * { grid-column: 1 }
  .easel > .shelf { grid-auto-columns: minmax(0, 4.5rem); grid-auto-flow: column; gap: 0 }
  .easel > .shelf button { padding-inline: 0 }
  .easel > .shelf > span { display: none }
  .easel > .shelf svg { width: 2.7rem; height: 2.1rem }
}

@media (max-width: 56rem) {
  .page { grid-template-columns: minmax(0, 1fr); padding: 1rem 0.75rem 3rem }
  .masthead { flex-wrap: wrap }
  .masthead h1 { font-size: 1.6rem }
  .writer textarea { min-height: 9rem }
  .emphasis { grid-template-columns: 1fr 1fr }
  .emphasis input { grid-column: 1 / -1; grid-row: 1 }
  .emphasis button:first-of-type { justify-self: start }
  .emphasis button:last-of-type { justify-self: end }
}
