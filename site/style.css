@import "stet/look";

@palette { color: #d5321f }

/* These are the inks of site/src/art/ink.stet. */
:root {
  --red: #d5321f;
  --gold: #f5b527;
  --blue: #1a549c;
  --navy: #12204a;
  --paper: #fbeecf;
  --radius: 3px;
  --font-sans: Rockwell, "Bookman Old Style", Georgia, "DejaVu Serif", serif;
}

body { background: var(--paper); }

main {
  display: grid;
  grid-template: minmax(0, 1fr) auto / minmax(0, 1fr);
  height: 100dvh;
  min-height: 20rem;
  padding: 10px 10px 0;
  color: var(--navy);
}

.stage {
  position: relative;
  container-type: size;
  overflow: hidden;
  border: 3px solid var(--navy);
  outline: 2px solid var(--red);
  outline-offset: 2px;
  user-select: none;
}

.sea { display: block; width: 100%; height: 100%; touch-action: none; cursor: pointer; }
.sea.can-lift { cursor: grab; }
.sea.carrying { cursor: grabbing; }

main > footer {
  display: flex;
  align-items: center;
  gap: 8px 20px;
  padding: 12px 0 8px;
}

.gestures { display: flex; gap: 7px; }

.ticket {
  gap: 8px;
  height: 48px;
  padding: 0 11px;
  border: 2px solid var(--navy);
  background: var(--gold);
  box-shadow: 2px 2px 0 var(--navy);
  color: var(--navy);
  line-height: 1.15;
  text-align: left;
  white-space: nowrap;
}

.ticket:hover { background: #fad577; }
.ticket:active { translate: 2px 2px; box-shadow: none; }
.ticket.working { background: var(--red); color: white; }
.ticket b { display: block; font-size: 0.9rem; font-weight: 800; letter-spacing: 0.06em; text-transform: uppercase; }
.ticket small { display: block; color: inherit; font-size: 0.75rem; font-style: italic; }
.gestures svg { width: 28px; height: 24px; fill: none; stroke: currentColor; stroke-width: 2.4; stroke-linecap: round; stroke-linejoin: round; }

.navigator {
  display: grid;
  flex: 1;
  grid-template-columns: auto minmax(0, 1fr);
  gap: 4px 10px;
  min-width: 0;
}

.navigator canvas {
  grid-row: span 2;
  width: 56px;
  height: 56px;
  border: 2px solid var(--navy);
  border-radius: 50%;
  background: var(--blue);
}

.navigator p { align-self: end; margin: 0; font-size: 0.95rem; font-weight: 700; line-height: 1.15; }

.navigator progress {
  width: min(100%, 22rem);
  height: 12px;
  border: 2px solid var(--navy);
  border-radius: 6px;
  background: var(--paper);
  appearance: none;
}

.navigator progress::-webkit-progress-bar { height: 8px; background: var(--paper); }
.navigator progress::-webkit-progress-value { background: var(--red); transition: none; }
.navigator progress::-moz-progress-bar { background: var(--red); }
