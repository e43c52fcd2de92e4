.rung-mark { display: inline-flex; align-items: center; gap: .6rem; white-space: nowrap }
.pips { display: inline-flex; gap: .3rem; padding-inline: .1rem }
.pips i { width: .45rem; height: .45rem; rotate: 45deg; border: 1px solid var(--muted-foreground); opacity: .55 }
.pips .reached { border-color: var(--primary-text); background: var(--primary-text); opacity: 1 }

/* A table aligns this column to its end, so the diamonds go there to line up. */
@media (min-width: 48rem) { :global(td) .rung-mark { flex-direction: row-reverse } }
