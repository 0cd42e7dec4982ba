form { display: flex; flex-flow: row wrap; align-items: center; gap: 0.25rem 0.5rem; margin-top: 0.5rem; }
label { display: flex; align-items: center; gap: 0.5rem; }
input { width: 5rem; background: var(--night); font-size: 1rem; }
button { border-width: var(--button-outline); background: var(--cream); color: var(--ink); }
button:hover { background: #fff; }
p { margin: 0; padding: 0.15rem 0.5rem; border-radius: 8px; background: var(--blocked); color: var(--ink); font-size: 0.9rem; scroll-margin: 0.5rem; }
