/* style.css says where the card goes. */
.fish-card { overflow: auto; padding: 0.6rem 0.9rem 0.8rem; font-size: 0.85rem; }
header { display: flex; align-items: center; justify-content: space-between; }
h2 { margin: 0; }
p { margin: 0.25rem 0; color: #c4e4df; }
ul { margin: 0; padding: 0; list-style: none; }
li { display: grid; grid-template-columns: 4.6rem 1fr 2.3rem; align-items: center; gap: 0 0.4rem; margin: 0.45rem 0 0; }
li button { justify-self: start; color: inherit; }
li b { text-align: end; color: #ffd06b; font-variant-numeric: tabular-nums; }
li small { grid-column: 1 / -1; color: #93b7b5; }
.gauge { position: relative; height: 6px; border-radius: 3px; background: #ffffff1c; }
.gauge span { position: absolute; inset-block: 0; left: 50%; border-radius: 0 3px 3px 0; background: #ffc24a; transition: width 0.6s; }
.grudge b { color: #ff8d83; }
.grudge .gauge span { left: auto; right: 50%; border-radius: 3px 0 0 3px; background: #ff6458; }
