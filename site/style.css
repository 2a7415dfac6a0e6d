@import "stet/look";

/* Copper sulfate blue is for a student's own material, and the amber of a stock bottle for the stockroom's. */
@palette { color: #1668b8 }

:root {
  --font-heading: Charter, "Bitstream Charter", "Iowan Old Style", Georgia, serif;
  --hexagon: polygon(50% 0, 100% 25%, 100% 75%, 50% 100%, 0 75%, 0 25%);
  --own: light-dark(#1f74c7, #5aa7f0);
  --stockroom: light-dark(#c96a06, #e8871e);
  --borrowed: light-dark(#f2c069, #f3d398);
}

.person { display: flex; align-items: center; gap: 0.5rem; color: inherit; text-decoration: none }
.short-form { max-width: 28rem }

/* Signing in */
.welcome { display: flex; flex-wrap: wrap; place-content: center; align-items: center; gap: 2rem 5rem; min-height: 100dvh; padding: 1.5rem }
/* The squared paper of a lab notebook. */
.welcome { --rule: color-mix(in oklab, var(--own) 9%, transparent); background: linear-gradient(var(--rule) 1px, transparent 0), linear-gradient(90deg, var(--rule) 1px, transparent 0); background-size: 1.5rem 1.5rem }
.welcome > .stack { max-width: 26rem; margin: 0 }
.welcome h1 { font-size: 2.5rem; line-height: 1.1 }
.welcome h1 + p { font-size: 1.1rem; color: var(--muted-foreground) }
.welcome-flask { width: 3.5rem; height: 3.5rem; color: var(--own) }
.sign-in { width: 100%; max-width: 24rem; margin-inline: auto }
.signed-out { visibility: hidden }
.sign-in-again { width: 26rem; border: 0; background: none; box-shadow: none }
.sign-in-again[open] { display: grid; gap: 1rem }
.sign-in-again > .row { order: -1 }
.sign-in-again::backdrop { background: var(--background) }
fieldset[name=code] { display: contents }

/* Forms */
.form-dialog { width: 38rem }
.form-dialog > h2 { margin-bottom: 1rem }
.field-pairs { display: grid; grid-template-columns: repeat(2, minmax(0, 1fr)); gap: 1rem; align-items: start }
.unit { padding-inline-end: 0.4rem; color: var(--muted-foreground) }
@media (max-width: 30rem) { dialog .field-pairs { grid-template-columns: 1fr } }
.preview { margin: 0; padding: 0.5rem 0.75rem; border-radius: var(--radius); background: var(--muted); font-size: 0.9rem }

/* A row of small labeled figures */
.figures { display: flex; flex-wrap: wrap; gap: 0.5rem 1rem; margin: 0 }
.figures > div { min-width: 6.75rem }
.figures dt { font-size: 0.8rem; font-weight: 400; color: var(--muted-foreground) }
.figures dd { margin: 0; font-weight: 600; font-variant-numeric: tabular-nums }

/* The course's chain */
.chain { display: grid; gap: 0.5rem; padding: 0; list-style: none }
.chain > li { padding: 0.85rem 1rem; border: 1px solid var(--border); border-radius: var(--radius); background: var(--card) }
.step { display: flex; flex: 1; flex-wrap: wrap; align-items: center; gap: 0.75rem 1rem }
.step-number { display: grid; place-items: center; width: 2.25rem; height: 2.5rem; font-weight: 700; color: var(--primary-foreground); background: var(--primary); clip-path: var(--hexagon) }
.step-name { flex: 1 1 12rem; overflow-wrap: anywhere }
.step-name > p { margin: 0 }
.step-buttons:has(button) { display: flex; width: 4.5rem }

/* Tables */
.person > a { font-weight: 600; color: inherit; text-decoration: none }
.person > a:hover { text-decoration: underline }
.note { display: block; color: var(--muted-foreground); overflow-wrap: anywhere }
.buttons { --gap: 0.5rem }
td.decision { width: 1% }
td.decision .buttons { flex-wrap: nowrap }
/* The queue's words give way, so that its buttons stay in view. Up to 48rem its rows are cards. */
.queue td.wrap { overflow-wrap: anywhere }
@media (48rem < width < 64rem) {
  .queue :is(th, td) + :is(th, td) { padding-inline: 0.5rem 0 }
  .queue tr > :is(th, td):last-child { padding-inline-start: 1rem }
  .queue td.wrap { min-width: 6rem }
  .queue .avatar { display: none }
  .queue time { white-space: normal }
  .queue td.decision .buttons { flex-direction: column; align-items: stretch; padding-block: 0.25rem }
}
td dialog { white-space: normal; text-align: start }

/* Where a student stands, beside what they can do next */
.now { display: flex; flex-wrap: wrap; gap: 1rem; padding-bottom: 1rem }
.now > * { flex: 2 1 20rem; min-width: 0; margin: 0 }
.now > .verdict { flex-grow: 5; border-color: color-mix(in oklab, var(--verdict) 35%, var(--card)); background: color-mix(in oklab, var(--verdict) 6%, var(--card)); justify-content: center; padding: clamp(1rem, 3vw, 2rem) }
/* Two ways on go side by side, under the verdict. */
.now:has(> form + form) > .verdict { flex-basis: 100% }
.now:has(> form + form) > form { align-content: start }
.another-run { max-width: none; padding-top: 1rem; border-top: 1px solid var(--border) }
.verdict p:not(.eyebrow) { font-size: 1.05rem }
.verdict h2 { font-family: var(--font-heading); font-size: 2.1rem; line-height: 1.1; color: var(--verdict) }
.verdict strong { white-space: nowrap }
.verdict blockquote { margin: 0; font-size: 1.1rem; overflow-wrap: anywhere }
.eyebrow { font-size: 0.85rem; font-weight: 600; color: var(--muted-foreground) }
.tone-success { --verdict: light-dark(#17703f, #62cf92) }
.tone-danger { --verdict: light-dark(#b42318, #ff8f84) }
.tone-warning { --verdict: light-dark(#965800, #f0b45c) }
.tone-primary { --verdict: var(--primary-text) }
.decisions { display: grid; align-content: stretch }
.decisions:not(:has(.card)) { display: none }

.gauge { position: relative; display: flex; height: 1.75rem; margin-top: 0.5rem; border: 1px solid var(--input); border-radius: 1rem 0.25rem 0.25rem 1rem; background: var(--card) }
.gauge > :first-child { border-radius: 1rem 0 0 1rem }
.gauge::after { content: ""; position: absolute; inset: 0 0 65% 5%; background: repeating-linear-gradient(90deg, #0005 0 1px, transparent 1px 5%) }
.gauge-mark { position: absolute; inset-block: -0.5rem; width: 3px; border-radius: 2px; background: var(--foreground) }

.legend { display: flex; flex-wrap: wrap; gap: 0.25rem 1.25rem; margin: 0; padding: 0; list-style: none; font-size: 0.85rem; color: var(--muted-foreground) }
.legend li { display: flex; align-items: center; gap: 0.4rem; margin: 0 }
.legend i { width: 0.75rem; height: 0.75rem; border-radius: 2px }
.legend .key-mark { width: 3px; background: var(--foreground) }
.fill-product { background: light-dark(#6b87a6, #8aa4c0) }
.fill-top-up { background: var(--stockroom); fill: var(--stockroom) }
.fill-own { background: var(--own); fill: var(--own) }
.fill-borrowed { background: var(--borrowed); fill: var(--borrowed) }
