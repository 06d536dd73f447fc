@import "stet/look";
@palette { color: #ffc933; gray: cool }

:root { --radius: 10px; --font-size: 14px; --panel: #1b2029; --signal: #ffc933; }
html, body { margin: 0; height: 100%; overflow: hidden; }
main { position: fixed; inset: 0; display: flex; background: var(--panel); }

/* The map, and what floats over it */
.map { position: relative; display: flex; flex-direction: column; flex: 1; min-width: 0; min-height: 0; overflow: hidden; }
canvas { position: absolute; inset: 0; width: 100%; height: 100%; touch-action: none; cursor: grab; outline-offset: -2px; }
canvas.has-tool { cursor: crosshair; }
.floating { display: flex; align-items: center; gap: 2px; padding: 4px; border-radius: 14px; background: #1b2029ee; box-shadow: 0 4px 16px #0005; }
.floating button { border: 0; background: none; box-shadow: none; color: inherit; }
.floating button:hover { background: #fff2; }
.floating button[aria-pressed=true] { background: var(--signal); color: #1b2029; }
.no-gpu { position: absolute; top: 40%; left: 50%; translate: -50%; padding: 1rem; }

/* The whole town is shown in the clearing, between the clock and the toolbar */
.clearing { flex: 1; margin: 6px 0; pointer-events: none; }

.top { position: relative; align-self: start; display: flex; gap: 6px; margin: 12px 8px 0 12px; }
.clock { flex: none; }
.clock time { display: flex; align-items: baseline; gap: 8px; padding: 0 10px; font-size: 1.3rem; font-weight: 700; font-variant-numeric: tabular-nums; }
.clock small { font-size: 0.8rem; font-weight: 400; }
.undo button { color: var(--signal); }

.toolbar { position: relative; margin: 0 8px 10px; display: grid; justify-items: center; gap: 6px; pointer-events: none; }
.hints { grid-area: 1 / 1; display: flex; flex-wrap: wrap; place-content: end center; gap: 4px 6px; }
.hints.spacer { visibility: hidden; }
.hints p { margin: 0; padding: 2px 12px; border-radius: 12px; background: #1b2029cc; font-size: 0.85rem; text-align: center; }
.key-hint { display: none; }
canvas:focus-visible ~ .toolbar .key-hint { display: block; }
.tools { pointer-events: auto; }
.tools button { height: 2.3rem; padding: 0 12px; white-space: nowrap; }
.toasts { --toasts-inset: 12px 352px auto auto; pointer-events: none; }
.toast { pointer-events: none; }
.toast button { pointer-events: auto; }

/* The plants' colors, as in paints.stet, and how a pour is going */
.plant-0 { --livery: #ffb01f; }
.plant-1 { --livery: #4a93f0; }
.plant-2 { --livery: #ea4a60; }
.plant-3 { --livery: #14b088; }
.plant-4 { --livery: #a871e0; }
.mood-steady { --mood: #7fe0a0; }
.mood-waiting { --mood: #ffc933; }
.mood-strained { --mood: #ff7361; }
.mood-flawless { --mood: #b4bdca; }
.mood-scarred { --mood: #e0a878; }
.number-tag { min-width: 1.3rem; padding: 0 4px; border-radius: 6px; background: var(--mood); color: #1b2029; font-size: 0.8rem; font-weight: 700; text-align: center; }

.site-label { position: absolute; translate: -50% -50%; display: flex; align-items: center; gap: 5px; padding: 2px 7px 2px 2px; border-radius: 8px; background: #1b2029dd; color: var(--mood); font-size: 0.78rem; line-height: 1.35; white-space: nowrap; pointer-events: none; }
.fuse { width: 34px; height: 5px; border-radius: 3px; background: #fff3; overflow: hidden; }
.fuse i { display: block; height: 100%; background: #7fe0a0; transition: width 0.4s linear; }
.fuse.burning i { background: #ff7361; }

/* The panel */
aside { flex: none; display: flex; flex-direction: column; gap: 10px; box-sizing: border-box; width: 340px; padding: 0 16px; overflow: hidden auto; scroll-padding-bottom: 48px; }
aside > * { flex: none; }
aside header::before { content: ""; display: block; height: 7px; margin: 0 -16px 12px; background: repeating-linear-gradient(-50deg, var(--signal) 0 12px, var(--panel) 12px 24px); }
aside h1 { margin: 0; font-size: 1.45rem; font-weight: 800; }
aside header p { margin: 2px 0 0; color: var(--muted-foreground); font-size: 0.88rem; line-height: 1.35; }
aside h2 { display: flex; justify-content: space-between; align-items: baseline; margin: 0 0 6px; font-size: 0.95rem; }
aside small { color: var(--muted-foreground); font-size: 0.76rem; font-weight: 400; }
.council { position: sticky; bottom: 0; margin-top: auto; padding: 10px 0; background: var(--panel); font-size: 0.88rem; }

.hold { margin-bottom: 6px; font-size: 0.88rem; }

.feats { margin: 0; padding: 0; border: 0; font-size: 0.88rem; }
.feats summary { padding: 0; color: var(--signal); font-weight: 400; }
.feats summary small { margin-left: 8px; white-space: nowrap; }
.feats ul { margin: 6px 0 0; padding: 0 0 0 1.2rem; list-style: "○  "; }
.feats .done { color: #7fe0a0; list-style: "✓  "; }

.ledger { display: flex; justify-content: space-between; margin: 0; padding: 6px 12px; border-radius: 10px; background: #ffffff0d; }
.ledger div { position: relative; display: flex; flex: 1; flex-direction: column-reverse; text-align: center; }
.ledger div + div::before { content: "+"; position: absolute; top: 2px; left: -4px; color: var(--muted-foreground); }
.ledger div:nth-child(2)::before { content: "="; }
.ledger dt { color: var(--muted-foreground); font-size: 0.76rem; }
.ledger dd { margin: 0; font-size: 1.1rem; font-weight: 700; font-variant-numeric: tabular-nums; }

.pour { display: grid; grid-template-columns: auto 1fr auto; align-items: center; gap: 3px 8px; box-sizing: border-box; width: 100%; margin-bottom: 5px; padding: 7px 10px 5px; border-radius: 10px; background: #ffffff0d; text-align: left; }
.pour:hover { background: #ffffff1a; }
.volume { color: var(--muted-foreground); font-size: 0.8rem; font-variant-numeric: tabular-nums; }
.outlook { grid-column: 1 / -1; color: var(--mood); font-size: 0.82rem; }
.advice { grid-column: 1 / -1; color: var(--signal); font-size: 0.82rem; }
.pour .only { color: var(--livery); font-weight: 700; white-space: nowrap; }
.chain { grid-column: 1 / -1; display: flex; gap: 2px; margin-top: 2px; }
.chain i { position: relative; flex: 1; height: 10px; box-sizing: border-box; border-radius: 3px; }
.load-poured { background: color-mix(in srgb, var(--livery) 22%, #a8adb3); }
.load-rolling { background: var(--livery); }
.load-booked { border: 1.5px solid var(--livery); }
.load-missing { border: 1.5px dotted #778; }
.chain .seam { margin-left: 6px; }
.chain .seam::before { content: ""; position: absolute; top: -3px; left: -6.5px; width: 3px; height: 15px; rotate: 12deg; background: #ff7361; }

.pour[aria-expanded=true] { box-shadow: inset 0 0 0 1.5px var(--mood); scroll-margin: 4px 0 90px; }
.settings { display: grid; grid-template-columns: 4fr 3fr; gap: 2px 8px; margin-bottom: 6px; scroll-margin-top: 110px; }
.settings label { gap: 1px; color: var(--muted-foreground); font-size: 0.76rem; }
.settings label > button { width: 100%; min-width: 0; color: var(--foreground); font-size: 0.88rem; white-space: nowrap; }
.settings > small { grid-column: 1 / -1; }
.record { margin-bottom: 10px; }
.record th, .record td { background: var(--panel); height: auto; min-width: 0; padding: 2px 3px; font-size: 0.8rem; }
.record .truck { color: var(--livery); font-weight: 700; }
.record .late { color: #ff7361; }

/* The dispatcher's board, whose left edge is now */
.board { position: relative; margin-left: 18px; padding-top: 14px; border-left: 1.5px solid #fff8; }
.mark { position: absolute; inset-block: 0; width: 0; border-left: 1px solid #fff2; color: var(--muted-foreground); font-size: 10px; line-height: 1; text-indent: 3px; }
.lane { position: relative; height: 13px; }
.lane b { position: absolute; right: calc(100% + 5px); color: var(--livery); font-size: 10px; line-height: 13px; }
.lane i { position: absolute; top: 50%; translate: 0 -50%; overflow: hidden; font: 700 10px/11px var(--font-sans); text-align: center; white-space: nowrap; }
.legend i { display: inline-block; width: 11px; margin: 0 3px 0 8px; vertical-align: middle; }
.leg-load { height: 6px; border-radius: 3px 0 0 3px; background: color-mix(in srgb, var(--livery) 60%, var(--panel)); }
.leg-drive { height: 2px; background: var(--livery); }
.leg-pour { height: 11px; border-radius: 3px; background: var(--livery); color: #10141b; }
.leg-wash { height: 6px; border-radius: 0 3px 3px 0; background: #9fd8e688; }
.leg-stuck { height: 11px; background: #ff736133; color: #ff9384; }

@media (max-width: 1040px) {
  .tools button { flex-direction: column; gap: 1px; height: 3rem; padding: 0 7px; font-size: 0.72rem; }
}

@media (max-width: 760px) {
  main { flex-direction: column; }
  aside { width: auto; height: 34%; }
  .site-label { scale: 0.8; }
  .undo button { flex: auto; padding: 0 6px; line-height: 1; white-space: normal; }
  .undo svg { display: none; }
  .toasts { --toasts-inset: 64px 12px auto auto; }
}
