@import "stet/look";

/* The red of a stage curtain, on warm paper. */
@palette { color: #8f2438; gray: warm }

:root {
  --font-size: 1rem;
  --font-heading: "Iowan Old Style", "Palatino Linotype", Palatino, Georgia, serif;
  --spacing: 4.5px;
  --radius: 10px;
  --paper: light-dark(#faf5ee, #191514);
  --manila: light-dark(#f6e9d0, #342a20);
  --manila-fold: light-dark(#e7d2a9, #4a3c29);
  --curtain: #6d1728;
  --gold: #e9c27a;
}

body { background: var(--paper) }
h1, h2, h3 { font-family: var(--font-heading); overflow-wrap: anywhere }
h1 { font-size: 2rem }
h2 { font-size: 1.35rem }
main.flow { max-width: 70rem }

/* The frame */

.shell > header { background: var(--card); border-top: 4px solid var(--curtain) }
.brand { font-family: var(--font-heading); font-size: 1.15rem }
.own-name { max-width: 9rem; overflow: hidden; text-overflow: ellipsis; white-space: nowrap }
.form-page { width: 100%; max-width: 38rem; margin-inline: auto }
.step > svg { width: 2rem; height: 2rem; color: var(--primary-text) }
.invite { max-width: 38rem }

/* Signing in */

.foyer { display: grid; grid-template-columns: 1fr 1fr; min-height: 100dvh }
.foyer > main { width: min(26rem, 100%); margin: auto; padding: 1.5rem 1rem }

.curtain {
  display: grid;
  place-content: center;
  justify-items: center;
  gap: 1rem;
  padding: 2rem;
  color: #fdf1e0;
  text-align: center;
  background:
    radial-gradient(ellipse at 50% 45%, #ffd9a030, transparent 45%, #0007),
    repeating-linear-gradient(90deg, #571020, #7f1d31 2.2rem, #571020 4.4rem);
}

.curtain svg { width: 4rem; height: 4rem; color: var(--gold); stroke-width: 1.25 }
.billing { font: 600 clamp(2rem, 4.2vw, 3.4rem) / 1.1 var(--font-heading) }

.signed-out { visibility: hidden }
.sign-in-again { width: 26rem; border: 0; background: none; box-shadow: none }
.sign-in-again[open] { display: grid; gap: 1rem }
.sign-in-again > .row { order: -1 }
.sign-in-again::backdrop { background: var(--background) }

@media (max-width: 48rem) {
  .foyer { grid-template: auto 1fr / 1fr }
  .foyer > main { margin-top: 0 }
}

/* Scenes */

.byline { display: flex; align-items: center; gap: 0.6rem; line-height: 1.25 }
.byline > div { display: grid; overflow-wrap: anywhere }

.scene-cards { display: grid; grid-template-columns: repeat(auto-fill, minmax(min(19rem, 100%), 1fr)); gap: 1rem }
.scene-card { position: relative; display: flex; flex-direction: column; gap: 0.6rem }
.scene-card.mine { box-shadow: inset 0 3px var(--primary) }
.scene-card > footer { padding-top: 0.8rem; border-top: 1px solid var(--border) }
.scene-card > p { display: -webkit-box; -webkit-box-orient: vertical; -webkit-line-clamp: 3; overflow: hidden; overflow-wrap: anywhere }
.scene-card:hover { border-color: var(--primary) }
.scene-card h2 a { color: inherit; text-decoration: none }
.scene-card h2 a::after { content: ""; position: absolute; inset: 0 }

.words { max-width: 44rem; white-space: pre-wrap; overflow-wrap: anywhere }
.question { padding-inline-start: 1rem; border-inline-start: 3px solid var(--gold) }
.question small { color: var(--muted-foreground) }
.question p { font: italic 1.2rem / 1.4 var(--font-heading) }

.comment { --gap: 0.6rem; padding: 1rem }
.comment.by-performer { margin-inline-start: 1.5rem }

/* Allowances */

.announcement { display: flex; align-items: center; gap: 0.4rem; margin-top: auto; color: var(--primary-text) }
.allowance { display: grid; gap: 0.6rem; container-type: inline-size }
.allowance legend { font-weight: 600 }
.numbers { display: grid; grid-template-columns: repeat(5, 1fr); gap: 0.35rem }
.numbers button { min-width: 0; height: 2.75rem; padding: 0; font-size: 1.1rem }
.numbers [aria-pressed=true] { color: var(--primary-foreground); background: var(--primary); border-color: var(--primary) }

@container (min-width: 25rem) {
  .numbers { grid-template-columns: repeat(10, 1fr) }
}

/* Notes */

.halves, .note-cards { display: grid; grid-template-columns: repeat(auto-fill, minmax(min(25rem, 100%), 1fr)); align-items: start; gap: 1rem }
.halves { gap: 2.5rem }

.subjects { display: flex; flex-flow: row wrap; gap: 0.4rem }
.subjects label { display: flex; align-items: center; gap: 0.4rem; padding: 0.4rem 0.8rem 0.4rem 0.6rem; border: 1px solid var(--border); border-radius: 2rem; cursor: pointer }
.subjects label:has(:checked) { background: var(--selected); border-color: var(--primary) }
.subjects .field-error { order: 1; width: 100% }

.note { --gap: 0.8rem }
.note h3, form h3 { font-size: 1.25rem }
.note > .row:first-child { flex-wrap: nowrap; align-items: start }
.note hgroup p { font-size: 0.9rem; overflow-wrap: anywhere }
.note.removed { background: none; border-style: dashed }
.letter { font: 1.15rem / 1.5 var(--font-heading) }
.reply { --gap: 0.5rem; margin-inline-start: 1rem; padding: 0.75rem; background: var(--secondary); border-radius: var(--radius) }
.moderation { padding-top: 0.8rem; border-top: 1px solid var(--border) }
