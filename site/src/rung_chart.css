.chart { display: grid; grid-template-columns: auto minmax(0, 1fr); gap: .75rem }
ol { margin: 0; padding: 0; list-style: none }
li { display: grid; align-content: center; margin: 0; padding-inline: .6rem; border-radius: var(--radius); line-height: 1.15 }
li[aria-current] { background: var(--primary); color: var(--primary-foreground); font-weight: 600 }
li[aria-current] small { color: inherit }

svg { width: 100% }
line { stroke: var(--primary-text); stroke-width: 2; stroke-linecap: round }
line.rung { stroke: var(--border); stroke-width: 1 }
circle { fill: var(--dot); stroke: var(--background); stroke-width: 2 }

.bought { --dot: #1f9d57 }
.all_returned { --dot: #8892a4 }
.late { --dot: #e08a00 }

.legend { display: flex; flex-wrap: wrap; justify-content: end; gap: 0 1rem; color: var(--muted-foreground); font-size: .8rem }
.legend span::before { content: "● "; color: var(--dot) }
