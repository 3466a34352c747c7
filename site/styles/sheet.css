.script-sheet {
  --lane: 3.1rem;
  --least-text: 20rem;
  min-width: min-content;
  padding-bottom: 1.25rem;
  border-radius: 3px;
  background: var(--paper);
  color: #24211c;
  box-shadow: 0 2px 14px #0007;

  /* A feature has over 10,000 segments, so only the scenes in view are laid out and painted. */
  content-visibility: auto;
  contain-intrinsic-height: auto 40rem;
}

.script-row { display: flex; padding-right: 0.5rem; background: var(--wash, var(--paper)) }

/* The words and the lanes' heads stay in view while a long or wide scene is scrolled. */
header.script-row { position: sticky; top: 0; z-index: 3; border-bottom: 1px solid #cfc6ad; border-radius: 3px 3px 0 0 }

.script-text {
  position: sticky;
  left: 0;
  z-index: 2;
  flex: 1;
  min-width: var(--least-text);
  margin: 0;
  padding: 0.5rem 1rem;
  border-right: 1px solid #0000001a;
  background: inherit;
  font: 0.92rem/1.3 var(--font-script);
  overflow-wrap: anywhere;
}

.script-text p { margin: 0; text-wrap: wrap }
h2.script-text { display: flex; align-items: center; gap: 0.75rem; font-size: 1rem; font-weight: bold; border-radius: inherit }

/* Chromium misplaces a sticky element that's inside two others. So in a scene that fits, the
   heading's edge is put too far to the left for it ever to stick. */
h2.script-text { left: min(0px, (var(--least-text) + var(--lanes) * var(--lane) - var(--sheet-width)) * 1000) }

.scene-number { flex: none; padding: 0.15rem 0.45rem; border: 2px solid }
.action .script-text { display: grid; gap: 0.6rem; color: #655f52 }

.speech { transition: background-color 0.25s }
.speech .script-text { display: grid; grid-template-columns: 6.6rem minmax(0, 38ch); align-items: center; gap: 0.5rem }
.speech:not(.safe, .not-shot) .script-text { box-shadow: inset 4px 0 var(--tone) }
.cue { display: block; padding-left: 6ch; font-weight: bold }
.cue i { font-style: normal; font-weight: normal; color: #655f52 }

.margin { display: flex; align-items: center; gap: 0.3rem; font: 0.7rem/1.2 var(--font-sans) }
.line-number { flex: none; min-width: 1.1rem; color: #736c5c }
.verdict { padding: 0.15rem 0.4rem; border-radius: 3px; color: var(--tone) }
.one-place .verdict { box-shadow: inset 0 0 0 1px; font-weight: 600 }
.unseen .verdict { background: var(--tone); color: white; font-weight: 600 }

.lane { position: relative; flex: none; width: var(--lane); min-height: 0; padding: 0; border-radius: 0 }

.lane-head {
  display: flex;
  flex-direction: column;
  align-items: center;
  justify-content: end;
  gap: 0.15rem;
  padding: 0.5rem 0 0.4rem;
  color: var(--ink);
  font-size: 0.74rem;
  line-height: 1.15;
  text-align: center;
}

.lane-head > * { max-width: 96%; overflow: hidden; text-overflow: ellipsis }
.lane-head .shot { max-height: 2.3em; font-size: 0.6rem; color: #655f52 }
.lane-head.lost b, .lost .card-tag { text-decoration: line-through }

/* It has the cut corner of a memory card. */
.card-tag {
  padding: 0.12rem 0.4rem 0.1rem 0.3rem;
  background: var(--ink);
  color: light-dark(white, #16161a);
  font: bold 0.68rem/1.2 var(--font-script);
  white-space: nowrap;
  clip-path: polygon(0 0, calc(100% - 5px) 0, 100% 5px, 100% 100%, 0 100%);
}

.stroke { position: absolute; inset: 0; width: 3px; margin-inline: auto; background: var(--ink) }
.stroke.bridge { width: 1px }
.lost .stroke { opacity: 0.35 }

/* `round` fits a whole number of waves to the row, so that they join up with the next row's. */
.stroke.wavy { width: 14px; mask: url(./wave.svg) 0 0 / 14px 16px no-repeat round }

.starts .stroke { top: 7px }
.stops .stroke { bottom: 7px }
.starts::before, .stops::after { content: ""; position: absolute; inset-inline: 0; width: 17px; height: 3px; margin-inline: auto; background: var(--ink) }
.starts::before { top: 6px }
.stops::after { bottom: 6px }

.segment.spoiled {
  background-image: repeating-linear-gradient(135deg, #b3261e66 0 1.5px, transparent 1.5px 6px);
  background-size: 1.6rem 100%;
  background-position: center;
  background-repeat: no-repeat;
}

.spoiled .stroke { opacity: 0.4 }

.flaw {
  position: absolute;
  top: 50%;
  left: 50%;
  padding: 0 0.2rem;
  border: 1px solid;
  background: var(--paper);
  color: #b3261e;
  font: bold 0.66rem/1.3 var(--font-script);
  white-space: nowrap;
  transform: translate(-50%, -50%) rotate(-8deg);
}

.segment { cursor: crosshair; user-select: none }

/* A lane that gets the focus is scrolled clear of the words, which would cover it. */
button.lane { scroll-margin-left: calc(var(--least-text) + 0.5rem) }
button.lane:hover { background-color: #0000000d }
button.lane:focus-visible { outline: 2px solid #24211c; outline-offset: -2px }
.spotlit .script-text { outline: 2px solid var(--tone); outline-offset: -2px }

.spare { --ink: #655f52 }
.lane-head.spare { justify-content: center; font-size: 0.66rem }
.lane-head.spare svg { font-size: 1.1rem }
.segment.spare { background-image: linear-gradient(#b9af95 50%, transparent 0); background-size: 1px 8px; background-position: center top; background-repeat: no-repeat round }
.segment.spare:hover { background-color: #0000000d }
.invitation { position: absolute; inset: 0 0.3rem auto; padding: 0.2rem 0; background: var(--wash); color: var(--ink); font-size: 0.66rem; font-style: italic; line-height: 1.15; text-align: center }
