@import "stet/look";
@palette { color: #b9d47a; gray: warm }

:root { --font-heading: "Iowan Old Style", Palatino, Georgia, serif; --font-size: 14px; }
html, body { height: 100%; overflow: hidden; color: #f4f0df; background: #14260f; }
canvas { position: fixed; inset: 0; width: 100%; height: 100%; touch-action: none; cursor: crosshair; }

.glass { background: rgb(11 20 13 / 0.8); border-radius: 14px; box-shadow: 0 4px 18px rgb(0 0 0 / 0.3); }

/* Whatever is only read lets touches through to the lawn. */
.title, .toolbar { position: fixed; pointer-events: none; user-select: none; }

.title { top: 16px; left: 22px; right: 22px; text-shadow: 0 1px 3px #000, 0 0 16px #000c; }
.title h1 { margin: 0; font-size: clamp(22px, 3vw, 34px); font-weight: 500; }
.title p { margin: 2px 0 0; color: inherit; }

.toolbar { inset: auto 8px 14px; display: flex; flex-wrap: wrap; gap: 6px 10px; justify-content: center; }
.toolbar > div { display: flex; gap: 2px; padding: 4px; pointer-events: auto; }
.toolbar button { min-width: 40px; height: 40px; padding: 0 10px; border-radius: 10px; color: inherit; }
.toolbar button[aria-pressed="true"] { background: rgb(255 255 255 / 0.16); box-shadow: inset 0 0 0 1px rgb(255 255 255 / 0.35); }
.toolbar svg { width: 20px; height: 20px; }

.cap-champignon { color: #f0b84f; }
.cap-waxcap { color: #f2452f; }
.cap-blewit { color: #ae84ee; }
.cap-parasol { color: #dff7ee; }

.toasts { --toasts-inset: auto 16px 120px auto; }
.no-gpu { position: fixed; inset: 45% 1rem auto; text-align: center; }

@media (max-width: 1020px) {
  .roomy-only { display: none; }
}
