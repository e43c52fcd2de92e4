.steps { display: grid; gap: .4rem; padding: 0; list-style: none }
.steps li { display: grid; grid-template-columns: 1fr 8.5rem; align-items: center; gap: 1rem; margin: 0 }
.occupants { display: grid; text-align: end }

/* The rungs make a staircase, which darkens toward the top. */
.tread {
  display: flex;
  flex-wrap: wrap;
  align-items: baseline;
  justify-content: space-between;
  gap: 0 1rem;
  justify-self: end;
  width: calc(100% - var(--height) * .65);
  min-width: min-content;
  padding: 1rem 1.1rem;
  border-radius: var(--radius);
  background: color-mix(in oklab, #12244f var(--height), #3a69cc);
  color: white;
}
.tread strong { font-size: 1.2rem }

.moves { --column-width: 14rem; --gap: 1rem }
.moves strong { display: flex; align-items: center; gap: .4rem }

@media (max-width: 48rem) {
  .tread { display: grid; width: calc(100% - var(--height) * .35); padding-block: .5rem }
}
