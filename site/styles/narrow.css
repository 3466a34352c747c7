@media (max-width: 1240px) {
  .cards { width: 13.5rem }
  .memory-card h3 { font-size: 1rem } /* So 12 characters fit, even beside a scroll bar. */
  .reshoots { width: 15rem }
  .pen-bar { flex-wrap: wrap }
  .pen-bar p { display: none }
  .sheets { --desk-margin: 0.5rem }
  .script-sheet { --least-text: 13rem }
  .speech .script-text { grid-template-columns: minmax(0, 38ch); gap: 0.15rem }
}

/* The side panels become tabs, along the bottom. */
@media (max-width: 1000px) {
  .app { padding-bottom: 3rem }
  .panel { flex: 1; width: auto; border: 0; background: var(--background) }
  .toasts { --toasts-inset: auto 1rem 4rem auto }

  .top-bar [role="tablist"] {
    position: fixed;
    inset: auto 0 0;
    z-index: 4;
    height: 3rem;
    margin: 0;
    border-top: 1px solid var(--border);
    background: var(--background);
  }

  .top-bar [role="tab"] { flex: 1; justify-content: center; height: auto }
}

@media (max-width: 600px) {
  .top-bar { gap: 0; padding-right: 0.5rem }
  .top-bar::before { display: none }
  .top-bar h1 { font-size: 1.05rem }
  .overview { flex-direction: column; align-items: stretch; gap: 0.2rem; padding-block: 0.4rem }
  .totals { justify-content: space-between; gap: 0.5rem }
  .totals div { flex-direction: row-reverse; align-items: baseline; gap: 0.3rem }

  /* Four totals only fit with their numbers above their names. */
  .totals:has(.not-shot) div { flex-direction: column-reverse; gap: 0 }
  .totals dd { font-size: 1.15rem }
  .pen-bar { gap: 0.4rem; padding-inline: 0.5rem }
  .pen-bar .segmented, .pen-bar select { width: 100% }
  .pen-bar button { flex: auto; flex-direction: column; gap: 0.15rem; height: auto; padding: 0.3rem 0; font-size: 0.7rem }
  .pen-bar svg { width: 18px; height: 18px }
  .what-if p { flex-basis: 100%; font-size: 0.82rem }
  .welcome { padding-inline: 0.6rem }
  .sheets { --desk-margin: 0px }
  .script-sheet { --lane: 2.45rem; --least-text: 9.5rem }
  .script-row { padding-right: 0 }
  .script-text { padding-inline: 0.6rem 0.2rem; font-size: 0.78rem }
  h2.script-text { gap: 0.4rem; font-size: 0.78rem }
  .cue { padding-left: 0 }
  .lane-head { font-size: 0.66rem }
  .lane-head .card-tag { padding-inline: 0.2rem }
}
