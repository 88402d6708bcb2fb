@import "stet/look";
@palette { color: #2bb5a6 }

:root { --font-heading: "Iowan Old Style", "Palatino Linotype", Palatino, Georgia, serif; }

html, body { margin: 0; height: 100%; overflow: hidden; background: #04222e; }
main { color: #eefaf6; }
canvas { position: fixed; inset: 0; width: 100%; height: 100%; touch-action: none; }

.masthead { position: fixed; top: 1rem; left: 1.25rem; pointer-events: none; text-shadow: 0 1px 6px #001a24; }
.masthead h1 { margin: 0; font-size: 1.7rem; font-style: italic; font-weight: 500; }

.glass { background: #04222ecc; border: 1px solid #bff5ea22; border-radius: 12px; backdrop-filter: blur(6px); }
.toolbar { position: fixed; top: 1rem; right: 1rem; display: flex; gap: 2px; padding: 4px; }
