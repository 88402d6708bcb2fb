@import "stet/look";
@palette { color: #2bb5a6 }

/* ## The look */

:root { --font-heading: "Iowan Old Style", "Palatino Linotype", Palatino, Georgia, serif; }

html, body { margin: 0; height: 100%; overflow: hidden; background: #04222e; }
main { color: #eefaf6; }
canvas { position: fixed; inset: 0; width: 100%; height: 100%; touch-action: none; -webkit-user-select: none; user-select: none; }
.glass { background: #04222ecc; border: 1px solid #bff5ea22; border-radius: 12px; backdrop-filter: blur(6px); }

.masthead { pointer-events: none; text-shadow: 0 1px 6px #001a24; }
.masthead::before { content: ""; position: absolute; inset: -2.5rem -1.5rem -0.8rem -3rem; z-index: -1; border-radius: 2rem; background: #03202ee0; filter: blur(16px); }
.masthead h1 { margin: 0; font-size: 1.7rem; font-style: italic; font-weight: 500; }
.masthead p { margin: 0.1rem 0 0; font-size: 0.9rem; }
.masthead .hint { color: #b5dcd6; font-size: 0.82rem; }
.masthead .hint span { white-space: nowrap; }
.masthead .score span { margin-right: 0.3em; font-weight: 600; }
.masthead b { color: #ffd98a; font-weight: 600; }

.toolbar { display: flex; gap: 2px; padding: 4px; }
.toolbar button { color: #eefaf6; }
.toolbar button[aria-pressed="true"] { color: #04222e; background: #ffd98a; }

.journal { margin: 0; padding: 0; display: grid; justify-items: start; gap: 3px; list-style: none; font-size: 0.82rem; pointer-events: none; }
.journal li { margin: 0; padding: 0.15rem 0.7rem 0.15rem 0.6rem; opacity: 0.75; transition: opacity 1s; }
.journal li::before { content: ""; display: inline-block; width: 0.5em; height: 0.5em; margin: 0 0.6em 0.1em 0; border-radius: 50%; background: #9db8bd; }
.journal li:nth-last-child(2) { opacity: 0.88; }
.journal li:last-child, .journal li.headline { opacity: 1; }
.journal .tone-safe::before { background: #3cf0b4; }
.journal .tone-alarming::before { background: #ff6458; }

.tag { position: fixed; translate: -50% 0; padding: 0 0.45rem; border-radius: 1rem; background: #04222e99; font-size: 0.72rem; white-space: nowrap; pointer-events: none; }
.tag.above { translate: -50% -100%; }
.tag.crowded { visibility: hidden; }

/* Notices are about the reef, so they don't show over a dialog, which has buttons of its own. */
.toast { padding-block: 0.3rem; font-size: 0.85rem; }
main:has(dialog) .toast { display: none; }

dialog { --background: #062733; --card: #062733; --popover: #062733; --row-background: #062733; color: #eefaf6; background: #062733; }
dialog h2, .fish-card h2 { font: italic 500 1.4rem var(--font-heading); }
dialog.roster { width: min(46rem, 100% - 2rem); max-width: none; }
dialog.guide { width: min(36rem, 100% - 2rem); max-width: none; }

/* ## A wide window
   The buttons and the card are at the right, and the heading, the journal and notices keep to their
   left. src/page/covers.stet measures what comes of all this, for the camera and the tags. */

:root {
  --edge: 1rem;
  --clearance: 0.5rem;
  --heading-left: 1.25rem;
  --card-top: 4.5rem;
  --card-width: 16.5rem;

  /* The toolbar is widest on a touch screen, where the look makes each of its six buttons 2.75rem.
     The rest is its gaps, padding and border. notices.tests fails if it outgrows this. */
  --toolbar-width: calc(6 * 2.75rem + 1.25rem);

  /* How far in from the window's right edge each of these begins. */
  --card-reach: calc(var(--edge) + var(--card-width));
  --toolbar-reach: calc(var(--edge) + var(--toolbar-width));
  --notices-right: calc(max(var(--card-reach), var(--toolbar-reach)) + var(--clearance));
}

.toolbar { position: fixed; top: var(--edge); right: var(--edge); }
.fish-card { position: fixed; top: var(--card-top); right: var(--edge); width: var(--card-width); max-height: calc(100% - var(--card-top) - var(--edge)); }

/* Its lines may run a quarter of a rem past the card's left edge. */
.masthead { position: fixed; top: var(--edge); left: var(--heading-left); max-width: calc(100% - var(--heading-left) - var(--card-reach) + 0.25rem); }

.journal { position: fixed; left: var(--edge); bottom: var(--edge); max-width: calc(100% - 2 * var(--edge)); }
main:has(.fish-card) .journal { max-width: calc(100% - var(--edge) - var(--card-reach) - var(--clearance)); }
.toasts { --toasts-inset: 0 var(--notices-right) auto auto; max-width: calc(100% - var(--notices-right) - var(--clearance)); }

/* ## A narrow window
   The heading and notices span the top. The journal and the buttons share the foot, and the card
   takes the journal's place. */

@media (width <= 640px) {
  .masthead { top: 0.6rem; left: 0.8rem; right: 0.8rem; max-width: none; }
  .masthead h1 { font-size: 1.35rem; }
  .masthead p, .masthead .hint { font-size: 0.78rem; }
  .toasts { --notices-right: var(--clearance); width: 24rem; }
  .foot { position: fixed; inset: auto var(--clearance) 0.3rem; display: grid; align-items: end; gap: 3px; pointer-events: none; }
  .toolbar { position: static; justify-self: center; pointer-events: auto; }
  .journal { position: static; max-width: none; font-size: 0.75rem; line-height: 1.2; }
  .fish-card { inset: auto var(--clearance) 4rem; width: auto; max-height: 30%; }
  main:has(.fish-card) .journal { display: none; }

  /* In a race it always has room for its line to wrap, so that the camera holds still. */
  main:has(.score) .journal { min-height: calc(2lh + 0.3rem + 2px); align-content: end; }

  /* A phone on its side has room for the buttons beside the journal. */
  @media (width >= 560px) and (orientation: landscape) {
    .foot { grid-template-columns: 1fr auto; }
    .toolbar { grid-column: 2; }
  }
}

/* ## The journal's one line
   That's all there's room for in a narrow or short window. A race needs a taller one. */

.journal li:not(.headline) {
  @media (width <= 640px), (height < 500px) { display: none; }
  @media (height < 800px) { main:has(.score) & { display: none; } }
}

/* ## The heading in a race
   The words keep to the reef's rim, clear of the lumps. Where they still reach too far, the camera
   stands back. */

.masthead:has(.score) {
  &::before { bottom: 0; filter: blur(6px); }

  @media (width <= 640px), (height < 800px) {
    top: 0.4rem;
    & h1 { font-size: 1.1rem; line-height: 1.2; }
    & p { margin: 0; font-size: 0.8rem; line-height: 1.3; }
  }

  /* The title is then only for screen readers. */
  @media (height < 500px) {
    & h1 { position: absolute; clip-path: inset(50%); }
  }
}
