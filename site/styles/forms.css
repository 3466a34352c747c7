.take-form { width: 34rem }
.field-row { display: grid; grid-template-columns: repeat(2, minmax(0, 1fr)); align-items: start; gap: 0.75rem }
.slate-row { grid-template-columns: minmax(0, 1fr) minmax(0, 1fr) minmax(0, 2.1fr) }
.field-row select { width: 100%; text-overflow: ellipsis }
.choices { display: flex; flex-flow: row wrap; gap: 0.5rem 1.1rem }
.take-form .hint { margin: -0.5rem 0 0; font-size: 0.82rem }
.choices .card-tag { display: inline-block; font-size: 0.85rem }
form footer .ghost:first-child { margin-right: auto }

.script-form { width: 46rem }
.script-form textarea { height: 45dvh; max-height: none; field-sizing: fixed; font: 0.9rem/1.35 var(--font-script) }
.script-form p { margin: 0; font-size: 0.82rem }

.help { width: 48rem }
.help ol { display: grid; gap: 0.7rem; margin: 0; padding-left: 1.2rem }
