@import "stet/look";
@palette { color: #6cc4ee; gray: cool }

:root { --font-size: 14px; --font-heading: "Iowan Old Style", Palatino, Georgia, serif; }
body { margin: 0; background: #0b0e14; }

main { display: grid; grid-template-columns: 1fr clamp(310px, 50%, 370px); height: 100dvh; }
.stage { position: relative; min-width: 0; user-select: none; }
.stage canvas { position: absolute; inset: 0; width: 100%; height: 100%; touch-action: none; }
.stage canvas.frozen { cursor: crosshair; }
.stage canvas.grab { cursor: grab; }
.stage .alert { position: absolute; inset: 40% 2rem auto; }

aside {
  display: flex;
  flex-direction: column;
  gap: 1rem;
  padding: 1.1rem 1.25rem;
  overflow-y: auto;
  background: #10151d;
  border-left: 1px solid #1f2834;
}

h1 { margin: 0; font-size: 1.3rem; font-weight: 500; }
h2 { margin: 0; font-size: 1.1rem; font-weight: 500; }
aside p { margin: 0; color: var(--muted-foreground); }

.kind-electron { --kind: #59ceff; }
.kind-positron { --kind: #ff7cbc; }
.kind-muon { --kind: #95ffa0; }
.kind-proton { --kind: #ff8950; }
.kind-alpha { --kind: #ffd759; }

/* A finger can't scroll from the picture, so that never fills the window. */
@media (orientation: portrait), (max-width: 560px) {
  main { display: block; height: auto; }
  .stage { width: 100%; max-height: 80dvh; aspect-ratio: 328 / 262; }
  aside { border-left: 0; }

  /* At the bottom, the news of an experiment would cover the verdict that came with it. */
  .toasts { --toasts-inset: 0.5rem 1rem auto auto; }
}

@media (max-height: 740px) {
  :root { --font-size: 13px; }
  aside { gap: 0.65rem; padding-block: 0.7rem; }
}
