@import "stet/look";

/* The blue is that of the paper that lines a diamond parcel. */
@palette { color: #24479b }

:root { --font-heading: "Iowan Old Style", "Palatino Linotype", Palatino, Georgia, serif }

@media screen {
  .shell > header { background: #12244f; color: white }
  .shell > header nav { background: #12244f }
  .shell > header :is(nav a, button) { color: #bccbee }
  .shell > header :is(nav a, button):is(:hover, [aria-current]) { background: #ffffff1f; color: white }
  .shell > header nav svg { color: inherit }
}

@media print { .shell > header { display: none } }

main.flow section { border-top-color: var(--primary-text) }

/* A figure in crores has to fit in half of a phone's width. */
.stats dt + dd { font-family: var(--font-sans); font-size: clamp(1.35rem, 2.1vw, 1.9rem) }

.whoami { flex-wrap: nowrap }
.whoami a { display: flex; align-items: center; gap: .5rem; color: inherit; text-decoration: none }

.overview { gap: 2rem }
.overview > .columns { gap: 2rem 2.5rem }
.overview section { padding-top: .75rem; border-top: 2px solid var(--primary-text) }

.rung-fields { display: grid; grid-template-columns: 1rem 1fr 1fr 5.5rem; align-items: baseline; gap: .5rem }
.rung-fields output { text-align: end }
.rung-fields input { width: 100% }
.field-pair { display: grid; grid-template-columns: 1fr 1fr; gap: 1rem }

/* A long name mustn't push its city out of sight. */
dialog h2 { overflow-wrap: anywhere }
.next-jeweler input { width: 100% }
.next-jeweler [role=option] { white-space: normal; overflow-wrap: anywhere }

/* A list whose rows have a title, an amount and perhaps a button */
.entries > li { align-items: center; flex-wrap: nowrap; gap: .75rem }
.entries > li > :first-child { flex: 1; min-width: 0 }
.entries .name { color: inherit; font-weight: 600; text-decoration: none }
.entries .name:hover { text-decoration: underline }
.entries .city { white-space: normal; overflow-wrap: anywhere }
.entries .phones { white-space: normal }
.entries .phones a { display: inline-block }
.entries .amount { flex: none; display: grid; justify-items: end; gap: .15rem }
.entries .action { flex: 0 0 4rem; display: grid }

/* A parcel has two buttons, which get a line of their own on a phone or in a narrow column. */
.parcels { container-type: inline-size }
.parcels .action { flex-basis: 7rem; gap: .35rem }
@container (max-width: 28rem) {
  .parcels > li { flex-wrap: wrap; row-gap: .5rem }
  .parcels .action { flex-basis: 100%; grid-template-columns: 1fr 1fr; gap: .5rem }
  .parcels .action:not(:has(button)) { display: none }
}

/* The look spaces a row differently if it has a button, and only some of these have a menu. */
.people > li { align-items: center; flex-wrap: nowrap; gap: .75rem }
.people > li > div { min-width: 0; overflow-wrap: anywhere }
.people .menu-slot { flex: 0 0 2rem; display: grid; justify-content: center }

/* Signing in */
.entrance { display: grid; grid-template-columns: 1fr 1fr; min-height: 100dvh }
.entrance > main { width: min(27rem, 100%); margin: auto; padding: 1.5rem }
.entrance > aside {
  display: grid;
  align-content: center;
  gap: 1rem;
  padding: clamp(1.5rem, 6vw, 6rem);
  background: conic-gradient(from 200deg at 85% 15%, #1b3779 0 30deg, #162d64 0 62deg, #1f3f8a 0 150deg, #12244f 0);
  color: #dbe5fb;
}
.entrance > aside svg { width: 3rem; height: 3rem; stroke-width: 1.25 }
.wordmark { margin: 0; font: 600 clamp(1.75rem, 4vw, 3rem) / 1.1 var(--font-heading); color: white }
@media (max-width: 48rem) { .entrance { grid-template: auto 1fr / 1fr } }

.sign-in { width: 100%; max-width: 24rem; margin-inline: auto }
.signed-out { visibility: hidden }
.sign-in-again { width: 26rem; border: 0; background: none; box-shadow: none }
.sign-in-again[open] { display: grid; gap: 1rem }
.sign-in-again > .row { order: -1 }
.sign-in-again::backdrop { background: var(--background) }
.password-form { max-width: 28rem }
