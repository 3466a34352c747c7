.panel { flex: none; display: flex; flex-direction: column; gap: 0.7rem; padding: 1rem; overflow-y: auto; overflow-wrap: anywhere }
.panel > * { flex: none }
.panel h2 { margin: 0; font-size: 1rem }
.panel p { margin: 0; font-size: 0.8rem }

.reshoots { width: 18.5rem; border-left: 1px solid var(--border) }
.reshoot { position: relative; display: grid; gap: 0.5rem; padding: 0.75rem; border-radius: var(--radius); background: #242322 }
.reshoot:hover { background: #2d2c2a }
.reshoot h3 { margin: 0; font-size: 0.92rem }
.reshoot small { margin-top: -0.45rem; font: 0.7rem var(--font-script) }
.reshoot blockquote { display: grid; gap: 0.25rem; margin: 0; padding: 0; border: 0; color: inherit }
.reshoot blockquote p { font: 0.78rem/1.3 var(--font-script) }

/* The title's button covers the whole entry. */
.reshoot h3 button { position: static; font: inherit }
.reshoot h3 button::after { content: ""; position: absolute; inset: 0 }

.causes { display: flex; flex-wrap: wrap; gap: 0.25rem; margin: 0; padding: 0; list-style: none }
.causes li { margin: 0; padding: 0.1rem 0.4rem; border-radius: 3px; background: #ff7a6e1c; color: var(--tone); font-size: 0.72rem }
.not-shot .causes li { background: #ffffff12 }
.setups { color: var(--muted-foreground) }
.setups b { color: var(--foreground) }

.reshoots summary { color: var(--tone); font-size: 0.85rem }
.not-shot .reshoot + .reshoot { margin-top: 0.7rem }

.cards { width: 15.5rem; border-right: 1px solid var(--border) }
.first-backups { padding: 0.5rem 0.7rem; border: 1px solid; border-radius: var(--radius); color: var(--tone, var(--muted-foreground)) }

.memory-card {
  display: grid;
  gap: 0.4rem;
  border-radius: var(--radius);
  background: #242322;
  overflow: hidden;
  clip-path: polygon(0 0, calc(100% - 14px) 0, 100% 14px, 100% 100%, 0 100%);
}

.memory-card.drive { clip-path: none }
.memory-card.drive:not(.lost) { --ink: var(--paper) }
.memory-card > * { padding-inline: 0.7rem }

/* The count and the button go on a second row before the label would be broken. */
.memory-card header { display: flex; flex-wrap: wrap; align-items: center; column-gap: 0.5rem; min-height: 2.1rem; padding-block: 0.2rem; background: var(--ink); color: #16161a; transition: background-color 0.25s }
.memory-card header > * { display: flex; align-items: center; gap: 0.5rem }
.memory-card header > div { margin-left: auto }
.memory-card h3 svg { flex: none; font-size: 0.9em }
.memory-card h3 { margin: 0; color: inherit; font: bold 1.1rem var(--font-script) }
.memory-card header button { display: flex; margin-right: -0.2rem; padding: 0.3rem; color: inherit }
.memory-card.lost h3 { text-decoration: line-through }
.memory-card footer { display: flex; align-items: center; justify-content: space-between; padding-block: 0.15rem 0.65rem }
.memory-card label { font-size: 0.8rem }
.memory-card [aria-pressed="true"] { background: var(--paper); color: #16161a }
.take-count { font-size: 0.75rem; white-space: nowrap }
.stake { color: var(--tone, var(--muted-foreground)) }
.first-backup, .ready { display: flex; align-items: center; gap: 0.3rem; color: var(--tone); font-weight: bold }

.backups { display: grid; gap: 0.4rem; margin-top: -0.4rem; padding-top: 0.45rem; border-top: 1px solid var(--border) }
.copies { display: grid; gap: 0.3rem; margin: 0; padding: 0; list-style: none; font-size: 0.8rem }
.copies li { display: grid; grid-template-columns: minmax(0, 1fr) auto; align-items: center; justify-items: start; gap: 0.15rem 0.25rem; margin: 0 }
.backups footer { flex-wrap: wrap; row-gap: 0.4rem }

/* These go above the switch, which may be the last thing in sight. */
.backups footer p { order: -1; flex-basis: 100%; color: var(--tone) }

.what-if { display: flex; flex-wrap: wrap; align-items: center; gap: 0.5rem; padding: 0.55rem 1.25rem; background: #6e211b }
.what-if p { flex: 1 1 16rem; display: grid; margin: 0 }
.what-if small { color: #f5cfc9 }
