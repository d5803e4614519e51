@import "stet/look";

/* The build works out the page's colors from this one. `stet doc PAGE-PARTS.look` has the other settings, and the classes. */
@palette { color: #2f4fb5 }

.sign-in { width: 100%; max-width: 24rem; margin-inline: auto }
.signed-out { visibility: hidden }
.sign-in-again { width: 26rem; border: 0; background: none; box-shadow: none }
.sign-in-again[open] { display: grid; gap: 1rem }
.sign-in-again > .row { order: -1 }
.sign-in-again::backdrop { background: var(--background) }

:root { --shaky: light-dark(#d98a0b, #e9a93c) }

/* People type long words, such as links. They break wherever they have to, and are never cut off. */
body { overflow-wrap: anywhere }
.list small, .badge.wrap { max-width: 100%; white-space: normal }

/* With `in-pane`, a table lists its rows as cards until it's wider than 48rem. Risk's six columns
   then fit, with room in each for "Unconfirmed", and for a move's arrow before it. */
@container data-table (width > 48rem) {
  .risk-table :is(th, td):not(:first-child) { padding-inline-start: 0.5rem }
  .risk-table td.wrap { min-width: 7.5rem }
  .risk-table td.wrap:has(.move) { min-width: 8.25rem }
}

/* Stet quotes someone else's edit just as it was typed. catalogs/en.json puts that last in its
   sentence, and this keeps it from turning or covering what's around it. */
.field-error > span { display: block; overflow: clip }

.form-dialog { width: 30rem }

/* A rung's footing shows in its pattern as well as its color. */
.ladder { display: flex; gap: 3px; min-width: 7rem }
.rung { display: block; flex: 1; height: 0.5rem; border-radius: 2px; background: var(--border) }
.rung.firm { background: var(--primary) }
.rung.lost { background: none; border: 1.5px dashed var(--destructive) }

.rung.expired {
  background:
    radial-gradient(circle, var(--destructive) 1.5px, transparent 2px) 0 0 / 8px 100% round,
    color-mix(in srgb, var(--destructive) 15%, transparent);
}

.rung.shaky {
  background: repeating-linear-gradient(
    -45deg,
    var(--shaky) 0 4px,
    color-mix(in srgb, var(--shaky) 40%, transparent) 4px 7px
  );
}

.ladder-key {
  display: flex;
  flex-wrap: wrap;
  gap: 0.25rem 1.25rem;
  padding: 0;
  color: var(--muted-foreground);
  font-size: 0.8125rem;
}

.ladder-key li { display: flex; align-items: center; gap: 0.5rem; margin: 0 }
.ladder-key .rung { flex: none; width: 1.5rem }
