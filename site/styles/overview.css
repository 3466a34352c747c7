.overview { display: flex; align-items: center; gap: 2rem; padding: 0.6rem 1rem; border-bottom: 1px solid var(--border) }

.totals { flex: none; display: flex; gap: 1.5rem; margin: 0 }
.totals div { display: flex; flex-direction: column-reverse }
.totals dd { margin: 0; color: var(--tone); font-size: 1.7rem; font-weight: bold; line-height: 1.1 }
.totals dt { color: var(--muted-foreground); font-size: 0.75rem }

.strip { flex: 1; display: flex; gap: 0.6rem; min-width: 0; overflow-x: auto; scrollbar-width: thin }
.strip-scene { flex-basis: 0; flex-shrink: 0 }

/* A scene is as wide as its frames need, however long its heading is. */
.strip-heading {
  display: block;
  width: 0;
  min-width: 100%;
  overflow: hidden;
  color: var(--muted-foreground);
  font: 0.72rem/1.7 var(--font-script);
  text-overflow: ellipsis;
  white-space: nowrap;
}

.strip-heading b { color: var(--foreground) }

/* The dotted borders are a film's sprocket holes. */
.frames { display: flex; gap: 3px; min-width: 2.4rem; padding: 3px 0; border-block: 3px dotted #55534f }

/* A frame is dashed, empty, half full or full, so that it reads without its color too. */
.frame { flex: 1; min-width: 6px; height: 1.3rem; min-height: 0; border: 2px solid var(--tone); border-radius: 2px }
.frame.not-shot { border: 1px dashed #77746e }
.frame.unseen { background: #ff7a6e22 }
.frame.one-place { background: linear-gradient(transparent 50%, var(--tone) 0) }
.frame.safe { --tone: #47855a; background: var(--tone) }
.frame:hover { filter: brightness(1.3) }
