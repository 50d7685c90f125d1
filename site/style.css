@import "stet/look";

@palette { color: #0b6a7c; gray: cool }

:root {
  --radius: 10px;
  --font-size: 15px;
  --gutter: clamp(0.75rem, 2vw, 1.5rem);
  --deck: light-dark(#eef3f4, #0b1418);
  --bar: #0c2c3a;
  --ear-bone: light-dark(#9c5a00, #f2b544);
  --ear-bone-wash: light-dark(#fff3d6, #3a2c0d);
  --query: light-dark(#bf2f38, #ff8f8f);
  --query-wash: light-dark(#fdeceb, #3d1a1c);
}

body { background: var(--deck) }

.shell > header {
  padding-inline: max(var(--gutter), (100% - 82rem) / 2 + var(--gutter));
  background: var(--bar);
}

.shell > header button { background: none }

/* The survey's name gets only the room that the brand and the links leave. */
.shell > header > .row { flex: 1 1 0; flex-wrap: nowrap; justify-content: end; min-inline-size: 2rem }
.shell > header nav, .shell > header button { flex: none }
.survey-name { max-inline-size: 20vw; overflow: hidden; text-overflow: ellipsis; white-space: nowrap }

.shell > main {
  display: flex;
  flex-direction: column;
  gap: 1rem;
  inline-size: 100%;
  max-inline-size: 82rem;
  margin-inline: auto;
  padding: 1rem var(--gutter) 3rem;
}

h1 { font-size: 1.5rem }
h2 { font-size: 1.05rem }
.panel > h2, .heading > h2 { margin: 0 }

.haul-header, .heading {
  display: flex;
  flex-wrap: wrap;
  align-items: center;
  justify-content: space-between;
  gap: 0.5rem 1rem;
}

.example-notice {
  padding: 0.45rem 0.875rem;
  border-radius: var(--radius);
  background: color-mix(in srgb, var(--primary) 13%, transparent);
  font-size: 0.93rem;
}

.haul-header select { inline-size: auto; max-inline-size: 14rem }
.haul-notes { font-style: italic }

.steps { counter-reset: step; font-size: 1.05rem }
.steps [role="tab"] { font-size: inherit }
.steps [role="tab"]::before { counter-increment: step; content: counter(step) / ""; opacity: 0.55 }
.step { display: flex; flex-direction: column; gap: 1rem; margin: 0; padding: 0 }

.species-picker { display: flex; flex-wrap: wrap; gap: 0.375rem }
.species-picker button { border-radius: 2rem }

.species-picker button, .haul-header button, .heading > button:not(.primary) {
  background: var(--card);
  box-shadow: inset 0 0 0 1px var(--border);
}

.species-picker button[aria-pressed="true"] {
  background: var(--primary);
  color: var(--primary-foreground);
  box-shadow: none;
}

.has-entries::before, .grade-label::before {
  content: "";
  display: inline-block;
  inline-size: 0.55em;
  block-size: 0.55em;
  border-radius: 50%;
  background: var(--grade, currentColor);
}

.grade-label::before { margin-inline-end: 0.45em; vertical-align: 0.08em }
.grade-unsorted { --grade: light-dark(#64798a, #9db1c0) }
.grade-small { --grade: light-dark(#1899a6, #43c8d4) }
.grade-large { --grade: light-dark(#3b4aa8, #96a3ff) }

.tone-ear-bone { --tone: var(--ear-bone); --tone-wash: var(--ear-bone-wash) }
.tone-query { --tone: var(--query); --tone-wash: var(--query-wash) }

.panel table tr { --row-background: var(--card) }
.panel table thead th { background: var(--card) }
.panel .species-table :is(th, td) { white-space: normal }
.panel small { color: var(--muted-foreground) }

.panel {
  display: flex;
  flex-direction: column;
  gap: 0.75rem;
  min-inline-size: 0;
  padding: 1rem 1.125rem;
  border: 1px solid var(--border);
  border-radius: 14px;
  background: var(--card);
}

.side-by-side {
  display: grid;
  grid-template-columns: repeat(auto-fit, minmax(min(28rem, 100%), 1fr));
  gap: 1rem;
}

.form-dialog { inline-size: min(40rem, 100vw - 2rem); max-inline-size: none; text-align: start }

.form-dialog form > p { margin-block: 0 }

.fields {
  display: grid;
  grid-template-columns: repeat(auto-fit, minmax(9.5rem, 1fr));
  align-items: start;
  gap: 0.75rem;
}

.fields.in-pairs { grid-template-columns: repeat(auto-fit, minmax(14rem, 1fr)) }

@media (width >= 48rem) {
  .shell nav a { color: #c4d6dc }
  .shell nav a:is([aria-current], :hover) { background: #ffffff1f; color: white }
  .panel table :is(th, td) { block-size: 2.125rem; padding-block: 0.2rem }
  .panel .class-table td { block-size: 1.5rem; padding-block: 0.05rem }
}

/* On a tablet, the links give up their icons to leave some of the survey's name. */
@media (48rem < width < 56rem) {
  .shell > header nav svg { display: none }
}

/* A phone that's held sideways is too wide for cards. */
@media (48rem <= width < 64rem) {
  .panel .fish-table :is(th, td) { min-inline-size: 0; padding-inline: 0.375rem }
}

@media (width < 40rem) {
  .haul-header > .row { flex-wrap: nowrap; inline-size: 100% }
  .haul-header select { flex: 1; min-inline-size: 0 }
  .steps { font-size: 0.95rem }
  .panel { padding-inline: 0.75rem }
  .panel .class-table :is(th, td) { padding-inline: 0.3rem; white-space: normal }
}

@media print {
  .shell > header { background: none; color-scheme: light }
  body { background: none }
  .screen-only { display: none }
}
