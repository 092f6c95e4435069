@import "stet/look";

@palette { color: #d9a441; gray: warm }

:root {
  --font-size: 0.95rem;
  --brass: #e9bd62;
  --jade: #7fd6a2;
  --font-heading: "Iowan Old Style", "Palatino Linotype", Palatino, "Liberation Serif", serif;
}

html {
  min-height: 100%;
  background: radial-gradient(circle at 35% 45%, #22303a, #0e1318 75%) fixed #0e1318;

  /* A scrollbar that came and went would nudge the dial sideways. */
  scrollbar-gutter: stable;
}

body { background: none }

/* On a narrow screen the dial sits between the two halves of the panel. */
.workshop {
  display: grid;
  grid-template: "brief" "bench" "desk" / minmax(0, 1fr);
  gap: 0.5rem;
  max-width: 40rem;
  margin: auto;
  padding: 0.9rem 1rem 2rem;
  background: none;
}

.brief { grid-area: brief }

/* A swipe on the dial draws a crack, so it mustn't fill the window, or nothing would scroll. */
.bench {
  grid-area: bench;
  justify-self: center;
  width: min(100% + 1.5rem, 100svh - 3.5rem);
  margin-inline: -0.75rem;
}

/* What's on the desk changes as a crack is aimed. With a window's height to spare below the dial,
   the page never gets so short that the browser scrolls the dial from under a finger. */
.desk { grid-area: desk; min-height: 100lvh }

.brief, .desk {
  display: grid;
  grid-template-columns: minmax(0, 1fr);
  align-content: start;
  gap: 0.9rem;
}

.trick { padding: 0.9rem 0.5rem 0.5rem; border: 1px solid #ffffff1c; border-radius: var(--radius) }
.trick > p { margin: 0 0 0.9rem; text-align: center }

@media (width >= 40rem) and (orientation: landscape) {
  .workshop {
    grid-template:
      "bench brief" auto
      "bench desk" 1fr
      / minmax(0, calc(100dvh - 2rem)) clamp(20rem, 34vw, 27rem);
    justify-content: center;
    gap: 0.9rem clamp(1rem, 3vw, 4rem);
    max-width: none;
    min-height: 100dvh;
    padding: 1rem 1.5rem;
  }

  .bench {
    position: sticky;
    top: 1rem;
    display: grid;
    align-content: center;
    width: 100%;
    height: calc(100dvh - 2rem);
    margin: 0;
  }
  .brief { padding-top: max(0rem, 50dvh - 24rem) }
  .desk { min-height: 0 }
}

/* On a phone an entry's name gives way, so that Remove fits in its row. The cells are
   data_table's, which the logbook's own style sheet doesn't reach. */
.logbook td.wrap { min-width: 0 }
.logbook td.table-actions { padding-inline: 0 }

@media (width < 20rem) {
  .logbook :is(th, td) { padding-inline: 0 4px }
  .logbook .mark { margin-inline: 0; padding-inline: 4px; white-space: normal }
  .logbook .table-page-size { flex-wrap: wrap; justify-content: end }
}

/* Each level has a case of its own. */
.level-pocket {
  --case-shine: #fbe7a6; --case-body: #cf9f3e; --case-shade: #6f4c14; --case-trim: #8a6420;
  --ornament-color: #4a300866; --ornament-width: 18; --ornament-dashes: 0.5 0.5;
  --crown: inline; --notch: #3d2807;
}

.level-mantel {
  --case-shine: #9a5b36; --case-body: #63321c; --case-shade: #2c140a; --case-trim: #c9a04a;
  --ornament-color: #d8b25c; --ornament-width: 9; --ornament-dashes: 0 2; --ornament-ends: round;
}

.level-station {
  --case-shine: #4f9079; --case-body: #225443; --case-shade: #0c241c; --case-trim: #b9bfb8;
  --ornament-color: #b9c4bc; --ornament-width: 13; --ornament-dashes: 0 15; --ornament-ends: round;
}

.level-tower {
  --case-shine: #b9b2a4; --case-body: #837c70; --case-shade: #413d37; --case-trim: #2a2826;
  --ornament-color: #211f1ccc; --ornament-width: 28; --ornament-dashes: 0.5 9.5;
}


/* A shard has the same tint on the dial as in the list beside it. */
[data-tint="0"] { --tint: #f7ecd0 }
[data-tint="1"] { --tint: #d3e4ee }
[data-tint="2"] { --tint: #f5d8cd }
[data-tint="3"] { --tint: #dbe8cb }
[data-tint="4"] { --tint: #e3daf0 }
[data-tint="5"] { --tint: #f6e0a4 }
[data-tint="6"] { --tint: #c9e8e0 }
[data-tint="7"] { --tint: #f1d3e3 }
