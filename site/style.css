html, body { margin: 0; height: 100%; overflow: hidden; font: 16px/1.5 system-ui, sans-serif; color: white; background: black; }
canvas { position: fixed; inset: 0; width: 100%; height: 100%; touch-action: none; }
p { position: fixed; margin: 1rem; }
button { position: fixed; bottom: 1rem; left: 1rem; }
