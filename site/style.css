@import "stet/look";
@palette { color: #ffc933; gray: cool }

:root { --radius: 10px; --font-size: 14px; --panel: #1b2029; --signal: #ffc933; }
html, body { margin: 0; height: 100%; overflow: hidden; }
main { position: fixed; inset: 0; display: flex; background: var(--panel); }

/* The map, and what floats over it */
.map { position: relative; flex: 1; min-width: 0; min-height: 0; overflow: hidden; }
canvas { position: absolute; inset: 0; width: 100%; height: 100%; touch-action: none; cursor: grab; outline-offset: -2px; }
canvas.has-tool { cursor: crosshair; }
.floating { display: flex; align-items: center; gap: 2px; padding: 4px; border-radius: 14px; background: #1b2029ee; box-shadow: 0 4px 16px #0005; }
.floating button { border: 0; background: none; box-shadow: none; color: inherit; }
.floating button:hover { background: #fff2; }
.floating button[aria-pressed=true] { background: var(--signal); color: #1b2029; }
.no-gpu { position: absolute; top: 40%; left: 50%; translate: -50%; padding: 1rem; }

.clock { position: absolute; top: 12px; left: 12px; }
.clock time { display: flex; align-items: baseline; gap: 8px; padding: 0 10px; font-size: 1.3rem; font-weight: 700; font-variant-numeric: tabular-nums; }
.clock small { font-size: 0.8rem; font-weight: 400; }

.toolbar { position: absolute; inset: auto 8px 10px; display: grid; justify-items: center; gap: 6px; pointer-events: none; }
.hint { margin: 0; padding: 2px 12px; border-radius: 12px; background: #1b2029cc; font-size: 0.85rem; text-align: center; }
.tools { pointer-events: auto; }
.tools button { height: 2.3rem; padding: 0 12px; white-space: nowrap; }
.toasts { --toasts-inset: 12px 352px auto auto; }

@media (max-width: 1040px) {
  .tools button { flex-direction: column; gap: 1px; height: 3rem; padding: 0 7px; font-size: 0.72rem; }
}
