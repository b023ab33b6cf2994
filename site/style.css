@import "stet/look";
@palette { color: #00807c; gray: warm }

:root {
  --font-size: 14px;
  --font-heading: "Iowan Old Style", Palatino, Georgia, serif;
  --paper: #fffaf0;

  /* These match src/draw/inks.stet. */
  --bike: #008f8a;
  --walker: #e0244a;
  --overflow: #f57c00;
  --outline: #22304a;
}

html, body { margin: 0; height: 100%; overflow: hidden; }
main { display: grid; grid-template: minmax(0, 1fr) / 340px minmax(0, 1fr); height: 100dvh; }

aside {
  --panel-padding: 16px;
  z-index: 1;
  display: flex;
  flex-direction: column;
  gap: 14px;
  padding: var(--panel-padding) 18px;
  overflow-y: auto;
  background: var(--paper);
  box-shadow: 0 0 14px #0004;
}

p { margin: 0; }
h1 { margin: 0; font-size: 21px; line-height: 1.15; }
h2 { margin: 0 0 4px; font-size: 15px; }
h1 + p { margin-top: -10px; }
.axis { display: flex; justify-content: space-between; font-size: 11px; color: var(--muted-foreground); }

/* Notices go over the panel, since the map's buttons are in their usual corner. */
.toasts { --toasts-inset: auto auto 1rem 1rem; max-width: 308px; }

/* A wide window has room to show a report's accounts as tables. */
@media (min-width: 1200px) {
  main:has(.report) { grid-template-columns: 680px minmax(0, 1fr); }
}

@media (max-width: 760px) {
  main { grid-template: min(112vw, 62dvh) minmax(0, 1fr) / minmax(0, 1fr); }
  aside { order: 1; }
}

/* A phone on its side has no height to share, so it gets a narrow panel beside the map. */
@media (560px <= width <= 760px) and (max-height: 480px) {
  main { grid-template: minmax(0, 1fr) / min(320px, 100vw - 300px) minmax(0, 1fr); }
  aside { --panel-padding: 10px; order: 0; padding: 10px; }
  .toasts { max-width: min(288px, 100vw - 332px); }
}
