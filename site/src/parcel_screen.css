.memo { display: grid; align-self: start; gap: 1.25rem; padding: 1.75rem; border-top: .4rem solid var(--primary) }
.memo * { margin: 0 }
.memo h2 { display: flex; align-items: center; gap: .5rem; font: 600 1.35rem var(--font-heading); color: var(--primary-text) }
.memo dl { display: grid; grid-template-columns: 5rem 1fr; align-items: baseline; gap: .75rem 1rem; overflow-wrap: anywhere }
.memo dt { color: var(--muted-foreground) }
.memo .value { font-size: 1.5rem; font-weight: 600 }

.parts { border-block: 1px solid var(--border); overflow-wrap: anywhere }
.parts li { break-inside: avoid }

.signatures { display: none; gap: 3rem; margin-top: 4rem }
.signatures span { flex: 1; padding-top: .4rem; border-top: 1px solid }

@media print {
  .signatures { display: flex }
  .screen-only { display: none }
}
