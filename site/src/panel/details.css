/* A dock's card may lie over a report, but not over the controls above that. */
.details { display: contents; }
.details:has(:global(.report)) { display: flex; flex: none; flex-direction: column; gap: inherit; }

/* A report is longer than any window, so the card lies over it, and may fill the panel. */
.details :global(.report ~ .dock-card) {
  --gap-below: 4px;
  position: sticky;
  top: calc(-1 * var(--panel-padding));
  bottom: calc(var(--gap-below) - var(--panel-padding));
  z-index: 3;
  max-height: calc(100cqh + 2 * var(--panel-padding));
  overflow-y: auto;
}

/* Whatever is focused or scrolled to keeps clear of the report's heading, which sticks to the top of
   the panel, and of the card at its foot. CSS can't measure those, so change these if they grow. */
:global(aside:has(.report)) {
  /* The header in report.css, while it says that the plan has changed. A touch screen's is 87px. */
  --room-for-heading: 72px;

  /* The card in dock_card.css, which is up to about 235px tall in a narrow panel, and a margin. */
  --room-for-card: 250px;

  container-type: size;
  scroll-padding-top: var(--room-for-heading);
}

:global(aside:has(.report ~ .dock-card)) { scroll-padding-bottom: var(--room-for-card); }

/* The report itself begins with that heading, so it's scrolled right to the top. */
.details :global(.report) { scroll-margin-top: calc(-1 * var(--room-for-heading)); }
