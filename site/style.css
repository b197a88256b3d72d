@import "stet/look";

@palette { color: #d63c27; gray: warm }

:root {
  --font-heading: "Iowan Old Style", Georgia, "DejaVu Serif", serif;
  --radius: 10px;
  --star: #e9a30c;
}

/* The picture is about twice as wide as it's high, so this keeps the whole game in the window. */
main {
  display: grid;
  align-content: start;
  gap: 0.6rem;
  grid-template-columns: minmax(0, 1fr);
  width: min(100%, max(58rem, (100dvh - 12rem) * 1.98));
  margin-inline: auto;
  padding: 0.7rem 1rem;
}

.masthead { display: flex; flex-wrap: wrap; align-items: center; gap: 0.4rem 1rem }
.masthead h1 { margin: 0 auto 0 0; font-size: 1.45rem; color: var(--primary-text) }
.masthead h1 span { color: var(--foreground); font-weight: 400; font-style: italic }

.masthead [role=tablist] { gap: 0.2rem; border: 0; box-shadow: none }

.masthead [role=tab] {
  display: grid;
  gap: 0;
  justify-items: center;
  min-width: 2.2rem;
  height: auto;
  margin: 0;
  padding: 0.25rem 0.3rem;
  border: 0;
  border-radius: 8px;
  box-shadow: none;
  line-height: 1.15;
}

.masthead [role=tab][aria-selected=true] { background: var(--foreground); color: var(--background) }

.job { display: grid; grid-template-columns: minmax(0, 1fr); gap: 0.6rem; margin: 0; padding: 0 }

/* Each generation has its own color, wherever it's drawn. */
.generation-1 { --cloth: #e0392b }
.generation-2 { --cloth: #f59b14 }
.generation-3 { --cloth: #12a594 }
.generation-4 { --cloth: #3568e0 }
.generation-5 { --cloth: #b044c9 }

/* On a wide screen the report lies over a corner of the sky, if one has no tall prop under it. */
@media (min-width: 58rem) and (height > 32rem) {
  .job { position: relative }
  .top_left, .top_right { position: absolute; grid-area: 2 / 1 / 3 / 2; top: 0.7rem; width: 17.5rem }
  .top_left { left: 0.7rem }
  .top_right { right: 0.7rem }
  .below { width: 26rem; margin-inline: auto }
  .job.editing { grid-template-columns: minmax(0, 1fr) 21rem; grid-template-rows: auto auto 1fr; column-gap: 1rem }
  .job.editing .briefing { grid-column: 1 / -1 }
  .job.editing .edit-panel { grid-area: 2 / 2 / 4 / 3 }

  /* The editor's fields are where the notices would be. */
  main:has(.editing) .toasts { --toasts-inset: auto auto 1rem 1rem }
}

.tools { display: flex }

/* Notices go below the row of jobs, since their usual corner is where Throw is. */
.toast { overflow-wrap: anywhere }
.toasts { --toasts-inset: 7.25rem 1rem auto auto }

@media (max-width: 44rem) {
  main { padding-inline: 0.75rem }
  .masthead { gap: 0.3rem 0 }
  .masthead h1 { font-size: 1.1rem }
  .masthead [role=tablist] { order: 1; width: 100%; justify-content: space-between; gap: 0 }
  .masthead [role=tab] { min-width: 0; flex: auto; padding-inline: 0.1rem }
}

/* Otherwise the tools take a row of their own, and push the site's buttons under the notices. */
@media (max-width: 23rem) {
  .masthead h1 { font-size: 0.95rem }
}
