@import "stet/look";

/* Spruce on warm paper, with maple red kept for "you are here". */
@palette { color: #1f5f55; gray: warm }

:root {
  --font-heading: "Iowan Old Style", Charter, Georgia, "Liberation Serif", serif;
  --font-size: 15px;
  --radius: 10px;
  --background: light-dark(#fbf8f2, #171614);
  --here: light-dark(#c0341d, #ff8a70);
}

/* A name or a title can be one long word, such as a web address. The least widths keep ordinary
   words whole. */
main, dialog, [role=tooltip] { overflow-wrap: anywhere }
td.wrap { min-width: 8rem }
.list > li > div { min-width: min(14rem, 100%) }

/* Typed text goes by the first letter of each paragraph, in Stet's own parts too. */
.paragraphs, .avatar, .draft dd, [type=search], [role=tooltip] { unicode-bidi: plaintext }
.paragraphs { max-width: none; white-space: pre-wrap }
.note.floating { position: sticky; bottom: 5rem }

h1 { font-size: 2rem }
h2 { font-family: var(--font-heading); font-size: 1.4rem }
.shell > main { max-width: 70rem }
.brand { font-family: var(--font-heading); font-size: 1.2rem }
.account-name { max-width: 10rem; overflow: hidden; text-overflow: ellipsis }

/* Staff have six tabs. Between a phone's bar at the bottom and a wide one on top, only words fit. */
@media (width < 68rem) { .account-name { display: none } }
@media (48rem < width < 58rem) { .shell > header nav svg { display: none } }

.short-form { max-width: 30rem }

/* Each stage has the same color wherever it's drawn. */
.stage-deciding { --stage: light-dark(#7a756c, #a8a39a) }
.stage-paperwork { --stage: light-dark(#7c5cb0, #b79df0) }
.stage-waiting { --stage: light-dark(#3a6fb5, #86b4f2) }
.stage-packing { --stage: light-dark(#a86f0c, #e8b552) }
.stage-landing { --stage: light-dark(#17827b, #55c9bf) }
.stage-settling { --stage: light-dark(#5a8228, #a2cc68) }
.stage-living { --stage: light-dark(#a24d78, #ec9bc3) }

/* A column that's narrow enough to read. */
.reading { display: flex; flex-direction: column; gap: 1rem; width: 100%; max-width: 46rem; margin-inline: auto }
.reading > header { display: flex; flex-wrap: wrap; align-items: center; gap: .5rem }
.reading > header > hgroup { flex: 1 1 14rem }

.stage-heading { display: flex; align-items: center; gap: .6rem; margin-block: 1rem 0 }
.stage-heading::before { content: ""; width: 1.5rem; height: .4rem; border-radius: 1rem; background: var(--stage) }

/* Entries */
.entry { display: flex; flex-direction: column; gap: .5rem; min-width: 0 }
.entry > * { max-width: none; margin-block: 0 }
.entry.hidden-entry { border-style: dashed; border-color: var(--input); background: none; box-shadow: none }
.entry-title { font-family: var(--font-heading); margin-top: .25rem; font-size: 1.3rem; line-height: 1.25 }
.entry-body { font-family: var(--font-heading); font-size: 1.1rem; line-height: 1.55; white-space: pre-wrap }
.entry-facts { display: flex; flex-wrap: wrap; align-items: center; gap: .25rem .6rem; color: var(--muted-foreground); font-size: .875rem }
.alert.note { display: grid; grid-template-columns: minmax(0, 1fr); gap: .4rem }
.alert.note > * { margin: 0 }
.entry-actions { display: flex; flex-wrap: wrap; align-items: center; gap: .25rem; margin: 0 -.6rem -.4rem }
.entry-actions > .ghost { color: var(--muted-foreground) }
.entry-actions > .helped[aria-pressed=true] { background: none; color: var(--here) }
.helped[aria-pressed=true] > svg { fill: currentColor }

/* A card of to-dos or suggestions. Each row has its words and then its buttons. */
.tasks { display: flex; flex-direction: column; gap: .6rem }
.tasks > *, .tasks p { max-width: none; margin-block: 0 }
.tasks > ul { padding: 0; list-style: none }
.tasks li { display: flex; align-items: start; gap: .5rem; margin: 0; padding-block: .7rem; border-top: 1px solid var(--border) }
.tasks li:last-child { padding-bottom: 0 }
.tasks li > :first-child { display: grid; flex: 1; gap: .15rem; min-width: 0 }
.tasks li p { color: var(--muted-foreground); font-size: .875rem }
.task { font-size: 1rem; font-weight: 600 }
.task-buttons { display: flex; flex: none; gap: .25rem }

/* Signing in */
.sign-in { width: 100%; max-width: 24rem; margin-inline: auto }
.signed-out { visibility: hidden }
.sign-in-again { width: 26rem; border: 0; background: none; box-shadow: none }
.sign-in-again[open] { display: grid; gap: 1rem }
.sign-in-again > .row { order: -1 }
.sign-in-again::backdrop { background: var(--background) }
fieldset[name=code] { display: contents }
