@import "stet/look";
@palette { color: #2bb5a6 }

:root { --font-heading: "Iowan Old Style", "Palatino Linotype", Palatino, Georgia, serif; }

html, body { margin: 0; height: 100%; overflow: hidden; background: #04222e; }
main { color: #eefaf6; }
canvas { position: fixed; inset: 0; width: 100%; height: 100%; touch-action: none; -webkit-user-select: none; user-select: none; }

.masthead { position: fixed; top: 1rem; left: 1.25rem; max-width: calc(100% - 18.5rem); pointer-events: none; text-shadow: 0 1px 6px #001a24; }
.masthead::before { content: ""; position: absolute; inset: -2.5rem -1.5rem -0.8rem -3rem; z-index: -1; border-radius: 2rem; background: #03202ee0; filter: blur(16px); }
.masthead h1 { margin: 0; font-size: 1.7rem; font-style: italic; font-weight: 500; }

.glass { background: #04222ecc; border: 1px solid #bff5ea22; border-radius: 12px; backdrop-filter: blur(6px); }
.toolbar { position: fixed; top: 1rem; right: 1rem; display: flex; gap: 2px; padding: 4px; }

.masthead p { margin: 0.1rem 0 0; font-size: 0.9rem; }
.masthead .hint { color: #b5dcd6; font-size: 0.82rem; }
.masthead .hint span { white-space: nowrap; }
.masthead .score span { margin-right: 0.3em; font-weight: 600; }
.masthead b { color: #ffd98a; font-weight: 600; }

.journal { position: fixed; left: 1rem; bottom: 1rem; margin: 0; padding: 0; max-width: calc(100% - 2rem); display: grid; justify-items: start; gap: 3px; list-style: none; font-size: 0.82rem; pointer-events: none; }
.journal li { margin: 0; padding: 0.15rem 0.7rem 0.15rem 0.6rem; opacity: 0.75; transition: opacity 1s; }
.journal li::before { content: ""; display: inline-block; width: 0.5em; height: 0.5em; margin: 0 0.6em 0.1em 0; border-radius: 50%; background: #9db8bd; }
.journal li:nth-last-child(2) { opacity: 0.88; }
.journal li:last-child, .journal li.headline { opacity: 1; }
main:has(.fish-card) .journal { max-width: calc(100% - 19rem); }
.journal .tone-safe::before { background: #3cf0b4; }
.journal .tone-alarming::before { background: #ff6458; }

.tag { position: fixed; translate: -50% 0; padding: 0 0.45rem; border-radius: 1rem; background: #04222e99; font-size: 0.72rem; white-space: nowrap; pointer-events: none; }
.tag.above { translate: -50% -100%; }
.tag.crowded { visibility: hidden; }

/* Notices keep to the top, to the left of the buttons and the card. They're about the reef, so
   they don't show over a dialog, which has buttons of its own. */
.toasts { --toasts-inset: 0 19.25rem auto auto; max-width: calc(100% - 19.75rem); }
.toast { padding-block: 0.3rem; font-size: 0.85rem; }
main:has(dialog) .toast { display: none; }

dialog { --background: #062733; --card: #062733; --popover: #062733; --row-background: #062733; color: #eefaf6; background: #062733; }
dialog h2, .fish-card h2 { font: italic 500 1.4rem var(--font-heading); }
dialog.roster { width: min(46rem, 100% - 2rem); max-width: none; }
dialog.guide { width: min(36rem, 100% - 2rem); max-width: none; }
.toolbar button { color: #eefaf6; }
.toolbar button[aria-pressed="true"] { color: #04222e; background: #ffd98a; }

@media (max-width: 640px) {
  .masthead { top: 0.6rem; left: 0.8rem; right: 0.8rem; max-width: none; }
  .masthead h1 { font-size: 1.35rem; }
  .masthead p, .masthead .hint { font-size: 0.78rem; }
  .toasts { --toasts-inset: 0 0.5rem auto auto; width: 24rem; max-width: calc(100% - 1rem); }
  .foot { position: fixed; inset: auto 0.5rem 0.3rem; display: grid; align-items: end; gap: 3px; pointer-events: none; }
  .toolbar { position: static; justify-self: center; pointer-events: auto; }
  .journal { position: static; max-width: none; font-size: 0.75rem; line-height: 1.2; }
  .journal li:not(.headline), main:has(.fish-card) .journal { display: none; }
}

@media (560px <= width <= 640px) and (orientation: landscape) {
  .foot { grid-template-columns: 1fr auto; }
  .toolbar { grid-column: 2; }
}

@media (height < 500px) {
  .journal li:not(.headline) { display: none; }
}

/* In a race, the words keep to the reef's rim, clear of the lumps. Where they still reach too far,
   the camera stands back. */
.masthead:has(.score)::before { bottom: 0; filter: blur(6px); }

@media (max-width: 640px), (height < 800px) {
  .masthead:has(.score) { top: 0.4rem; }
  .masthead:has(.score) h1 { font-size: 1.1rem; line-height: 1.2; }
  .masthead:has(.score) p { margin: 0; font-size: 0.8rem; line-height: 1.3; }
  main:has(.score) .journal li:not(.headline) { display: none; }
}

/* It always has room for its line to wrap, so that the camera holds still. */
@media (max-width: 640px) {
  main:has(.score) .journal { min-height: calc(2lh + 0.3rem + 2px); align-content: end; }
}

/* The title is then only for screen readers. */
@media (height < 500px) {
  .masthead:has(.score) h1 { position: absolute; clip-path: inset(50%); }
}
