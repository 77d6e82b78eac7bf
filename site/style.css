@import "stet/look";
@palette { color: #b9d47a; gray: warm }

/* Each section has all of its own rules. Its queries come last, from wide windows to narrow ones, and
   then short ones. A later query overrides an earlier one. */

/* ---- The page and the lawn ---- */

:root { --font-heading: "Iowan Old Style", Palatino, Georgia, serif; --font-size: 14px; }
html, body { height: 100%; overflow: hidden; color: #f4f0df; background: #14260f; }
canvas { position: fixed; inset: 0; width: 100%; height: 100%; touch-action: none; cursor: crosshair; }
canvas.over-lens { cursor: grab; }
.no-gpu { position: fixed; inset: 45% 1rem auto; text-align: center; }

/* ---- What the panels share ---- */

/* Whatever is only read lets touches through to the lawn. */
.title, .ledger, .find, .toolbar { position: fixed; pointer-events: none; user-select: none; }
.ledger, .find { font-size: 13px; font-variant-numeric: tabular-nums; }

.glass { background: rgb(11 20 13 / 0.8); border-radius: 14px; box-shadow: 0 4px 18px rgb(0 0 0 / 0.3); }

.caption { display: grid; margin: 0; padding: 5px 14px; color: inherit; line-height: 1.35; }
.caption span { font-size: 12px; opacity: 0.85; }
.caption .advice { color: #f3cf5e; opacity: 1; }

/* ---- The lens's label, and the mark at its center ---- */

.find { translate: -50% -50%; white-space: nowrap; text-align: center; }

/* A white ring between two black ones shows on both dark earth and bright thread. */
.aim { position: fixed; width: 22px; height: 22px; translate: -50% -50%; pointer-events: none; }
.aim { border: 2px solid #fff; border-radius: 50%; box-shadow: 0 0 0 2px #000, inset 0 0 0 2px #000; }

/* ---- The title and the ledger, which share the top of the window ---- */

.title { top: 16px; left: 22px; right: 285px; text-shadow: 0 1px 3px #000, 0 0 16px #000c; }
.title h1 { margin: 0; font-size: clamp(22px, 3vw, 34px); font-weight: 500; }
.title p { margin: 2px 0 0; color: inherit; }

.ledger { top: 16px; right: 16px; width: 256px; display: grid; gap: 8px; }
.ledger > div { padding: 10px 14px; }
.ledger p, .ledger dl, .ledger dt, .ledger dd { margin: 0; font: inherit; color: inherit; }
.ledger dl { display: grid; grid-template-columns: 1fr; gap: 1px; }
.ledger dl > div { display: flex; justify-content: space-between; }
.ledger dt::before { content: ""; display: inline-block; width: 8px; height: 8px; margin-right: 6px; border-radius: 50%; background: var(--tint); }

.shares { display: flex; height: 8px; margin: 6px 0 8px; border-radius: 4px; overflow: hidden; }
.shares > div { background: var(--tint); }
.account-litter { --tint: #9a7045; }
.account-reserves { --tint: #f3cf5e; }
.account-thread { --tint: #8fe9dc; }
.account-mushrooms { --tint: #f2705a; }

/* In a small window, the ledger is a strip below the title. */
@media (max-width: 620px), (max-height: 460px) {
  .title { inset: 8px 12px auto; font-size: 12px; }
  .ledger { inset: 64px 8px auto; width: auto; font-size: 11px; }
  .ledger > div { padding: 4px 10px 6px; }
  .ledger .total { display: none; }
  .ledger dl { grid-template-columns: repeat(4, minmax(max-content, 1fr)); column-gap: 6px; }
  .ledger dl > div { display: block; }
  .shares { height: 5px; margin-bottom: 4px; }
}

/* The title's hint may take two lines here. */
@media (max-width: 420px) {
  .ledger { top: 74px; }
}

/* On a phone that's on its side, the ledger goes beside the title, clear of the lens's label. */
@media (max-height: 460px) and (min-width: 540px) {
  .title { right: 320px; }
  .ledger { inset: 4px 8px auto auto; width: 300px; }
  .shares { display: none; }
}

/* ---- The toolbar ---- */

.toolbar { inset: auto 8px 14px; display: flex; flex-wrap: wrap; gap: 6px 10px; justify-content: center; }
.toolbar > div { display: flex; gap: 2px; padding: 4px; pointer-events: auto; }
.toolbar button { min-width: 40px; height: 40px; padding: 0 10px; border-radius: 10px; color: inherit; }
.toolbar button[aria-pressed="true"] { background: rgb(255 255 255 / 0.16); box-shadow: inset 0 0 0 1px rgb(255 255 255 / 0.35); }
.toolbar svg { width: 20px; height: 20px; }

.garden-fork { fill: none; stroke: currentColor; stroke-width: 2; stroke-linecap: round; }

.icons-only { display: contents; }
.icons-only span { display: none; }

.cap-champignon { color: #f0b84f; }
.cap-waxcap { color: #f2452f; }
.cap-blewit { color: #ae84ee; }
.cap-parasol { color: #dff7ee; }

/* The buttons lose their words once those would take a second row. */
@media (max-width: 1190px) {
  .toolbar span { display: none; }
}

/* Closer buttons keep the toolbar to one row on a small phone's side, and to two when it's upright. */
@media (max-width: 658px) {
  .toolbar { column-gap: 6px; }
  .toolbar > div { gap: 0; padding-inline: 3px; }
}

/* The smallest phone's side has room for little but the buttons themselves. */
@media (min-width: 566px) and (max-width: 618px) {
  .toolbar { inset-inline: 0; column-gap: 2px; }
  .toolbar > div { padding-inline: 0; }
}

/* A high-contrast theme chooses the colors. The caps keep theirs, which tell them apart, inside an outline. */
@media (forced-colors: active) {
  .toolbar > div { background: Canvas; }
  .toolbar button[aria-pressed="true"] { color: HighlightText; background: Highlight; box-shadow: none; outline-color: CanvasText; }
  .cap { stroke: ButtonText; stroke-width: 1.5; }
  [aria-pressed="true"] .cap { stroke: HighlightText; }
}

/* ---- The notices ---- */

/* A notice covers no button. It's above two rows of the toolbar, or at the top of the guide. */
.toasts { --toasts-inset: auto 16px 130px auto; }
.toasts.over-guide { --toasts-inset: 8px 16px auto auto; }

/* The toolbar takes three rows here. */
@media (max-width: 314px) {
  .toasts { --toasts-inset: auto 16px 188px auto; }
  .toast, .toast button { font-size: 12px; }
}
