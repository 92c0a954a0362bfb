@import "stet/look";

/* The red of a stage curtain, on warm paper. */
@palette { color: #8f2438; gray: warm }

:root {
  --font-size: 1rem;
  --font-heading: "Iowan Old Style", "Palatino Linotype", Palatino, Georgia, serif;
  --spacing: 4.5px;
  --radius: 10px;
  --paper: light-dark(#faf5ee, #100d0c);
  --manila: light-dark(#f6e9d0, #342a20);
  --manila-fold: light-dark(#e7d2a9, #4a3c29);
  --curtain: #6d1728;
  --gold: #e9c27a;
  --spotlight: radial-gradient(ellipse at 50% 0, #a5354a, var(--curtain) 55%, #450c19);
}

body { background: var(--paper) }
h1, h2, h3 { font-family: var(--font-heading); overflow-wrap: anywhere }
h1 { font-size: 2rem }
h2 { font-size: 1.35rem }
main.flow { max-width: 76rem }
article > *, form > h1, .curtain > p { margin-block: 0 }

/* The frame */

.shell > header { background: var(--card); border-top: 4px solid var(--curtain) }
.brand { font-family: var(--font-heading); font-size: 1.15rem }
nav .badge.count { color: var(--primary-foreground); background: var(--primary); border-radius: 1rem }
.own-name { max-width: 9rem; overflow: hidden; text-overflow: ellipsis; white-space: nowrap }
.form-page { width: 100%; max-width: 38rem; margin-inline: auto }
.step > svg { width: 2rem; height: 2rem; color: var(--primary-text) }
.table-card { --background: var(--card) }
.invite { max-width: none; grid-template-columns: repeat(auto-fit, minmax(min(16rem, 100%), 1fr)) }
.invite > :is(hgroup, button) { grid-column: 1 / -1 }

/* Signing in. The curtain has no folds, since stripes could look like bars. */

.foyer { display: grid; grid-template-columns: 1fr 1fr; min-height: 100dvh }
.foyer > main { width: min(26rem, 100%); margin: auto; padding: 1.5rem 1rem }

.curtain {
  display: grid;
  place-content: center;
  justify-items: center;
  gap: 1rem;
  padding: 2rem;
  color: #fdf1e0;
  text-align: center;
  background: var(--spotlight);
}

.curtain svg { width: 4rem; height: 4rem; color: var(--gold); stroke-width: 1.25 }
.billing { font: 600 clamp(2rem, 4.2vw, 3.4rem) / 1.1 var(--font-heading) }

.signed-out { visibility: hidden }
.sign-in-again { width: 26rem; border: 0; background: none; box-shadow: none }
.sign-in-again[open] { display: grid; gap: 1rem }
.sign-in-again > .row { order: -1 }
.sign-in-again::backdrop { background: var(--background) }

@media (max-width: 48rem) {
  .foyer { grid-template: auto 1fr / 1fr }
  .foyer > main { margin-top: 0 }
}

/* Scenes */

.byline { display: flex; align-items: center; gap: 0.6rem; line-height: 1.25 }
.byline > div { display: grid; overflow-wrap: anywhere }

.scene-cards { display: grid; grid-template-columns: repeat(auto-fill, minmax(min(19rem, 100%), 1fr)); gap: 1rem }
.scene-card { position: relative; display: flex; flex-direction: column; gap: 0.8rem; padding: 0 1.25rem 1rem; overflow: hidden }
.scene-card h2 { margin: 0 -1.25rem 0.3rem; padding: 2.25rem 1.25rem 1rem; font-size: 1.6rem; background: var(--manila-fold) }
.scene-card.mine h2 { color: #fdf1e0; background: var(--spotlight) }
.scene-card > footer { padding-top: 0.8rem; border-top: 1px solid var(--border) }
.scene-card > p { display: -webkit-box; -webkit-box-orient: vertical; -webkit-line-clamp: 3; overflow: hidden; overflow-wrap: anywhere }
.scene-card:hover { border-color: var(--primary) }
.scene-card h2 a { color: inherit; text-decoration: none }
.scene-card h2 a::after { content: ""; position: absolute; inset: 0 }

.playbill { color: #fdf1e0; background: var(--spotlight); border: 0 }
.playbill h1 { font-size: clamp(2rem, 4vw, 2.8rem) }
.playbill > a { --gap: 0.4rem; width: fit-content; color: var(--gold) }
.playbill small { color: var(--gold) }
.words { max-width: 44rem; white-space: pre-wrap; overflow-wrap: anywhere }
.question { padding-inline-start: 1rem; border-inline-start: 3px solid var(--gold) }
.question p { font: italic 1.2rem / 1.4 var(--font-heading) }

.comment { --gap: 0.6rem; padding: 1rem }
.comment.by-performer { margin-inline-start: 1.5rem }

/* Allowances */

.announcement { display: flex; align-items: center; gap: 0.4rem; margin-top: auto; color: var(--primary-text) }
.allowance { display: grid; gap: 0.6rem; container-type: inline-size }
.allowance legend { font-weight: 600 }
.numbers { display: grid; grid-template-columns: repeat(5, 1fr); gap: 0.35rem }
.numbers button { min-width: 0; height: 2.75rem; padding: 0; font-size: 1.1rem }
.numbers [aria-pressed=true] { color: var(--primary-foreground); background: var(--primary); border-color: var(--primary) }
.read-first { --gap: 0.5rem; padding-top: 0.75rem; border-top: 1px solid var(--border) }

@container (min-width: 25rem) {
  .numbers { grid-template-columns: repeat(10, 1fr) }
}

/* Notes */

.halves, .note-cards { display: grid; grid-template-columns: repeat(auto-fill, minmax(min(25rem, 100%), 1fr)); align-items: start; gap: 1rem }
.halves { gap: 2.5rem; margin-top: 2rem }
#sealed-notes { scroll-margin-top: 5rem } /* clear of the bar at the top */

.subjects { display: flex; flex-flow: row wrap; gap: 0.4rem }
.subjects label { display: flex; align-items: center; gap: 0.4rem; padding: 0.4rem 0.8rem 0.4rem 0.6rem; border: 1px solid var(--border); border-radius: 2rem; cursor: pointer }
.subjects label:has(:checked) { background: var(--selected); border-color: var(--primary) }
.subjects .field-error { order: 1; width: 100% }

.halves :is(form, label), .note :is(form, label) { max-width: none }
.note { --gap: 0.8rem }
.note h3, form h3 { font-size: 1.25rem }
.note > .row:first-child { flex-wrap: nowrap; align-items: start }
.note .badges { --gap: 0.4rem; flex: none; flex-direction: column; align-items: end }
.note hgroup p { font-size: 0.9rem; overflow-wrap: anywhere }
.note.removed { background: none; border-style: dashed }
.letter { font: 1.15rem / 1.5 var(--font-heading) }
.reply { --gap: 0.5rem; margin-inline-start: 1rem; padding: 0.75rem; background: var(--paper); border-radius: var(--radius) }
.answering { white-space: normal; overflow-wrap: anywhere }
.moderation { padding-top: 0.8rem; border-top: 1px solid var(--border) }
.releasing h2 { outline: none }
.releasing blockquote { margin-block: 0; color: inherit; border-inline-start: 3px solid var(--border) }
