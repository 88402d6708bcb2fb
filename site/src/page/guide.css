.legend { display: grid; gap: 0.45rem; margin: 0.75rem 0; padding: 0 0 0 3.4rem; list-style: none; }
.legend li { position: relative; margin: 0; }
.legend i { position: absolute; top: 0.35em; left: -3.4rem; width: 0.75rem; height: 0.75rem; border-radius: 50%; }
.legend i:nth-child(2) { left: -2.4rem; }
.legend i:nth-child(3) { left: -1.4rem; }
.legend .thread { top: 0.65em; width: 2.75rem; height: 2px; border-radius: 1px; background: #ffd66b; box-shadow: 0 0 6px #ffab2e; }
.bold { background: #ff9a3d; }
.steady { background: repeating-linear-gradient(90deg, #fff 0 3px, #12202e 3px 5px); }
.timid { background: #5aa6ff; }
.safe { background: #3cf0b4; }
.danger { background: #ff6458; }
.unsure { background: #c9d8d8; scale: 0.45; }
.stone { background: #fff; }
b { color: #ffd98a; }

/* The button takes the focus, which would otherwise scroll a short window past the words. */
footer { justify-content: start; position: sticky; bottom: -1.5rem; margin: 0 0 -1.5rem; padding: 0.6rem 0 0.9rem; background: var(--background); }
