/* The page fills the window, and each part of it scrolls by itself. */
.app { display: flex; flex-direction: column; height: 100dvh; background: var(--background) }

.top-bar {
  display: flex;
  align-items: center;
  gap: 0.25rem;
  padding: 0.55rem 1rem;
  border-bottom: 1px solid var(--border);
}

/* A clapperboard. */
.top-bar::before {
  content: "";
  flex: none;
  width: 2.2rem;
  height: 1.9rem;
  margin-right: 0.6rem;
  border: 2px solid var(--paper);
  border-radius: 4px;
  background:
    linear-gradient(var(--paper) 0 0) 0 9px / 100% 2px no-repeat,
    repeating-linear-gradient(120deg, var(--paper) 0 5px, transparent 5px 10px) 0 0 / 100% 9px no-repeat;
}

.top-bar hgroup { flex: 1; min-width: 0; display: block }
.top-bar hgroup > * { margin: 0; overflow: hidden; text-overflow: ellipsis; white-space: nowrap }
.top-bar hgroup p { font-size: 0.72rem; color: var(--muted-foreground) }
.top-bar h1 { font: bold 1.2rem/1.2 var(--font-script) }
.top-bar [role="tablist"] { margin: 0 1.5rem 0 0; border: 0; box-shadow: none }

.workspace { flex: 1; display: flex; min-height: 0 }
.desk { flex: 1; display: flex; flex-direction: column; min-width: 0; min-height: 0; background: #2b2a28 }
.part { flex: 1; display: flex; flex-direction: column; min-height: 0; margin: 0; padding: 0 }
.part[hidden] { display: none }
.take-log { flex: 1; padding: 1rem 1.25rem; overflow: auto; background: var(--background) }

.sheets {
  --desk-margin: 1.25rem;
  flex: 1;
  display: grid;
  grid: auto-flow max-content / min-content;
  padding-bottom: 1rem;
  overflow: auto;
  scroll-padding-top: 7rem;
  container-type: inline-size;
}

/* A scene that fits stays put while a wider one is scrolled sideways, or its takes would be hidden. */
.sheets > * {
  --gutter: max(var(--desk-margin), (100cqw - 62rem) / 2);
  --sheet-width: calc(100cqw - 2 * var(--gutter));
  position: sticky;
  left: var(--gutter);
  width: var(--sheet-width);
  margin: 1rem var(--gutter) 0;
}

.pen-bar { display: flex; align-items: center; gap: 0.75rem; padding: 0.5rem 1.25rem; border-bottom: 1px solid var(--border); background: #1c1b1a }
.pen-bar .segmented, .pen-bar select { flex: none; width: auto }
.pen-bar [aria-pressed="true"] { background: var(--paper); color: #16161a }
.pen-bar p { margin: 0; font-size: 0.75rem; line-height: 1.25 }
.nib { --ink: currentColor; position: relative; flex: none; width: 14px; height: 18px }
.nib .wavy { mask-size: 14px 10px }
.nib.hatched { background: repeating-linear-gradient(135deg, #e5544a 0 2px, transparent 2px 5px) }

.welcome { display: flex; flex-wrap: wrap; align-items: center; gap: 0.5rem }
.welcome button:not(.ghost) { background: #474541 }
.welcome p { flex: 1 1 20rem; margin: 0; font-size: 0.85rem }
