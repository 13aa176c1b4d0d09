@import "stet/look";

@palette { color: #d5321f }

/* These are the inks of site/src/art/ink.stet, and a tint for faint words on the navy. */
:root {
  --red: #d5321f;
  --deep-red: #95201c;
  --gold: #f5b527;
  --pale-gold: #fad577;
  --blue: #1a549c;
  --navy: #12204a;
  --paper: #fbeecf;
  --faint-blue: #a9cbe6;
  --radius: 3px;
  --font-sans: Rockwell, "Bookman Old Style", Georgia, "DejaVu Serif", serif;
}

body { background: var(--paper); }

main {
  /* A window that's shorter than this scrolls. It shrinks with smaller type, but doesn't grow with
     larger, since the footer then takes the room that it needs. */
  --shortest-page: min(20rem, 320px);

  /* What the tallest footer leaves of that page at the usual type. Larger type can't take more. */
  --shortest-stage: 157px;

  display: grid;
  grid-template: minmax(var(--shortest-stage), 1fr) auto / minmax(0, 1fr);
  min-height: max(100dvh, var(--shortest-page));
  padding: 10px 10px 0;
  color: var(--navy);
}

.stage {
  position: relative;
  container-type: size;
  overflow: hidden;
  border: 3px solid var(--navy);
  outline: 2px solid var(--red);
  outline-offset: 2px;
  user-select: none;
}

.sea { display: block; width: 100%; height: 100%; touch-action: none; cursor: pointer; }
.sea.can-lift { cursor: grab; }
.sea.carrying { cursor: grabbing; }

/* With larger type, the buttons drop below the navigator, and then split into two rows. */
main > footer, .buttons {
  display: flex;
  flex-wrap: wrap;
  align-items: center;
  justify-content: center;
}

/* The footer is styled here for a window from 741 to 1100 wide. "Other widths", below, has the rest. */
main > footer {
  --footer-gaps: 2px 6px;
  --gesture-gap: 7px;
  --gesture-padding: 6px;
  --programme-padding: 11px;
  --hurry-padding: 3px;
  --pause-padding: 11px;
  --label-size: 0.72rem;
  --label-spacing: 0.06em;
  --small-print-size: 0.75rem;
  --line-size: 0.8rem;
  --portrait-size: 44px;

  gap: var(--footer-gaps);
  padding: 7px 0 5px;
}

.buttons { gap: 5px; column-gap: inherit; }
.box-office { display: flex; column-gap: inherit; }

/* The picture gets whatever height is left, so that mustn't follow the words. Unseen copies of the
   longest ones lie in the same place, and keep the room that they need in any type. */
.understudy { visibility: hidden; }
.bookings { display: grid; width: 100%; }

.booking {
  display: flex;
  flex-direction: column;
  align-items: center;
  grid-area: 1 / 1;
  column-gap: 0.8em;
  font-size: 0.78rem;
  line-height: 0.9375rem;
  text-align: center;
}

.booking p { margin: 0; }
.booking b { margin-right: 0.3em; color: var(--deep-red); font-weight: 800; }
.standing { padding: 0 0.4em; background: var(--pale-gold); font-weight: 700; }
.standing.met { background: var(--blue); color: white; }
.standing.spoiled { background: var(--deep-red); color: white; }

.ticket {
  gap: 8px;
  height: max(44px, 2.3rem);
  padding: 0 11px;
  border: 2px solid var(--navy);
  background: var(--gold);
  box-shadow: 2px 2px 0 var(--navy);
  color: var(--navy);
  line-height: 1.15;
  text-align: left;
  white-space: nowrap;
}

.ticket:hover { background: var(--pale-gold); }
.ticket:active { translate: 2px 2px; box-shadow: none; }
.ticket.working { background: var(--red); color: white; }
.ticket b { display: block; font-size: var(--label-size); font-weight: 800; letter-spacing: var(--label-spacing); text-transform: uppercase; }
.ticket small { display: block; color: inherit; font-size: var(--small-print-size); font-style: italic; }

.gestures { display: flex; gap: var(--gesture-gap); }
.gestures .ticket { flex: 1; flex-direction: column; gap: 0; padding-inline: var(--gesture-padding); }
.gestures small, .programme-button svg { display: none; }
.gestures svg { width: 28px; height: 24px; fill: none; stroke: currentColor; stroke-width: 2.4; stroke-linecap: round; stroke-linejoin: round; }

.ticket.programme-button { padding-inline: var(--programme-padding); background: var(--blue); color: white; }
.ticket.pause { padding-inline: var(--pause-padding); background: var(--paper); }

.ticket.hurry { flex-direction: column; gap: 0; min-width: 44px; padding-inline: var(--hurry-padding); background: var(--paper); color: var(--navy); }
.hurry svg { width: 20px; height: 20px; }
.hurry b { font-size: min(0.72rem, var(--label-size)); letter-spacing: 0; }
.ticket.hurry[aria-pressed="true"] { background: var(--red); color: white; }
.hurry[aria-pressed="true"] svg { fill: currentColor; }
.ticket.hurry[aria-disabled="true"] { translate: none; border-style: dashed; box-shadow: none; opacity: 0.5; cursor: not-allowed; }

.navigator {
  display: grid;
  flex: 1 1 11rem;
  grid-template-columns: auto minmax(0, 1fr);
  align-content: center;
  gap: 2px 10px;
  min-width: 0;
  min-height: var(--portrait-size);
}

.navigator canvas {
  grid-row: span 2;
  width: var(--portrait-size);
  height: var(--portrait-size);
  border: 2px solid var(--navy);
  border-radius: 50%;
  background: var(--blue);
}

.navigator :is(p, .understudy) { font-size: var(--line-size); font-weight: 700; line-height: 1.15; text-wrap: pretty; }
.navigator p { grid-area: 1 / -2; align-self: end; margin: 0; }
.navigator .understudy { grid-area: 1 / -2 / span 2; padding-bottom: 14px; }

.navigator progress {
  grid-area: 2 / -2;
  width: min(100%, 22rem);
  height: 12px;
  border: 2px solid var(--navy);
  border-radius: 6px;
  background: var(--paper);
  appearance: none;
}

.navigator progress::-webkit-progress-bar { height: 8px; background: var(--paper); }
.navigator progress::-webkit-progress-value { background: var(--red); transition: none; }
.navigator progress::-moz-progress-bar { background: var(--red); }

/* Other widths. A window gets at most one of these three blocks, and at most one of the ranges
   inside it. A range sets nothing that its block does, so no query corrects another.
   test/width-edges.json has the windows that try each edge. */

/* A desktop has the booking on one line, and each gesture's words beside its sketch. */
@media (1100px < width) {
  main > footer { --footer-gaps: 2px 8px; --gesture-padding: 11px; --label-size: 0.9rem; }
  .booking { flex-flow: row wrap; align-items: normal; font-size: 0.9rem; line-height: 1.125rem; text-align: start; }
  .gestures .ticket { flex: none; flex-direction: row; gap: 8px; }
  .gestures small, .programme-button svg { display: block; }

  @media (1280px <= width) {
    main > footer { --line-size: 0.95rem; }
  }
}

/* The navigator's line only just fits beside the buttons, so it goes without the portrait. */
@media (620px < width <= 740px) {
  main > footer { --gesture-gap: 4px; --gesture-padding: 3px; --programme-padding: 3px; --label-spacing: 0; }
  .navigator { flex-basis: 8rem; grid-template-columns: minmax(0, 1fr); }
  .navigator canvas { display: none; }
}

/* A phone gives the buttons their own row. The labels shrink to fit it, but still get whatever
   larger type adds. */
@media (width <= 620px) {
  main > footer {
    --gesture-padding: 0;
    --pause-padding: 4px;
    --label-size: min(0.72rem, 2.6vw + 0.72 * max(0px, 1rem - 16px));
    --label-spacing: 0;
    --small-print-size: min(0.75rem, 2.9vw + 0.75 * max(0px, 1rem - 16px));
  }

  .buttons { width: 100%; }
  .gestures { flex: auto; }

  /* On its side, it has room for the navigator's words on one line, and no height to spare. */
  @media (526px <= width) {
    main > footer { --footer-gaps: 2px 4px; --gesture-gap: 4px; --programme-padding: 4px; --portrait-size: 30px; }
  }

  /* Upright, it keeps three lines for the booking. */
  @media (480px <= width < 526px) {
    main > footer { --footer-gaps: 4px; --gesture-gap: 4px; --programme-padding: 4px; }
    .booking { justify-content: center; min-height: 2.8125rem; font-size: 0.75rem; }
    .standing.spoiled { font-weight: 400; }
  }

  /* So does the narrowest, where the row of buttons reaches as far out as the picture's frame. */
  @media (width < 480px) {
    main > footer { --footer-gaps: 4px 3px; --gesture-gap: 3px; --programme-padding: 1px; --hurry-padding: 1px; margin-inline: -4px; }
    .booking { justify-content: center; min-height: 2.8125rem; font-size: 0.75rem; }
    .standing.spoiled { font-weight: 400; }
    .bookings, .navigator { margin-inline: 4px; }
    .gestures .ticket { flex: auto; }
  }
}

.lettering { display: block; width: 100%; object-fit: contain; }

.banner {
  position: absolute;
  inset: 0 0 81%;
  display: grid;
  place-items: center;
  font-size: clamp(11px, min(2.2cqh, 3.3cqw), 26px);
  pointer-events: none;
}

.banner.low { inset: auto 0 0.8em; }
.banner.low .placard { width: min(33em, 88cqw); }
.banner.low .lettering { height: 3.4em; }

.placard {
  position: relative;
  isolation: isolate;
  width: min(42em, 88cqw);
  padding: 0.65em 1em 0.7em;
  color: var(--paper);
  line-height: 1.15;
  text-align: center;
  animation: unfurl 0.35s cubic-bezier(0.3, 1.6, 0.6, 1);
}

/* A swallow-tailed ribbon lies behind the paper. */
.placard::before, .placard::after { content: ""; position: absolute; z-index: -1; }

.placard::before {
  inset: 1.3em -14% 0.9em;
  border-block: 3px solid var(--navy);
  background: linear-gradient(var(--red) 36%, var(--paper) 0 64%, var(--red) 0);
  clip-path: polygon(0 0, 100% 0, calc(100% - 1.8em) 50%, 100% 100%, 0 100%, 1.8em 50%);
}

.placard::after {
  inset: 0;
  border: 3px solid var(--navy);
  outline: 2px solid var(--gold);
  outline-offset: -5px;
  background: var(--navy);
}

.placard :is(p, h2) { margin: 0; font-size: inherit; }
.placard .lettering { height: 4em; }
.placard .lead { color: var(--gold); font-size: 0.85em; font-weight: 800; letter-spacing: 0.16em; text-transform: uppercase; }
.lead::before, .lead::after { content: "★" / ""; margin-inline: 0.6em; color: var(--red); }
.boast { font-style: italic; }

/* The small print can't shrink any further, so the rest gives way to keep a bill in the sky. */
@container (height <= 500px) {
  .placard, .banner.low .placard { width: min(42em, 96cqw); padding: 0.35em 0.6em 0.4em; }
  .placard .lettering, .banner.low .lettering { height: clamp(1.5em, 19cqh - 3em, 4em); }
  .placard .lead { letter-spacing: 0.06em; }
}

@container (height <= 280px) and (500px <= width) {
  .placard, .banner.low .placard {
    display: grid;
    grid-template-columns: repeat(3, minmax(0, 1fr));
    align-items: center;
    width: min(58em, 96cqw);
  }

  .placard .lettering, .banner.low .lettering { height: calc(19cqh - 1em); }
  .placard::before { inset-block: 0.5em; }
}

@keyframes unfurl { from { scale: 0.5 0.8; rotate: -4deg; } }

@media (prefers-reduced-motion: reduce) {
  .placard { animation: none; }
}

dialog.programme {
  width: min(68rem, 94vw);
  max-width: none;
  padding: 1.4rem 1.6rem;
  border: 6px double var(--gold);
  background: var(--navy);
  color: var(--paper);
  text-align: center;
}

.programme :is(h2, h3, p) { margin: 0; color: inherit; }
.programme h2 .lettering { height: 4rem; padding-inline: 2.2rem; }
.programme .close { position: absolute; inset: 10px 10px auto auto; height: 40px; margin: 0; }

.programme .keys { margin-top: 0.4rem; color: var(--gold); }
.programme > .boast { margin-top: 1rem; }
.programme .afresh { margin-top: 1.2rem; font-weight: 800; }

.programme ol {
  display: flex;
  flex-wrap: wrap;
  justify-content: center;
  gap: 1rem;
  margin: 1.2rem 0 0;
  padding: 0;
}

.programme li {
  display: grid;
  grid-template-columns: 5.4rem minmax(0, 1fr);
  align-items: center;
  gap: 0.7rem;
  width: 20rem;
  margin: 0;
  font-size: 0.85rem;
  line-height: 1.3;
  text-align: left;
}

.programme h3 { font-size: 0.8rem; letter-spacing: 0.14em; text-transform: uppercase; }
.programme h3 .lettering { height: 2.1rem; object-position: left; }
.programme .unseen { color: var(--faint-blue); }
.islands canvas { width: 100%; border-radius: 3px; background: var(--blue); }
.islands .prize { color: var(--faint-blue); font-weight: 700; }
.islands .won .prize { color: var(--gold); }
.programme .islands li { grid-template-columns: 6.6rem minmax(0, 1fr); }
.vignette { overflow: hidden; border-radius: 50%; background: var(--gold); }
.vignette canvas { display: block; width: 100%; }
.unseen .vignette { background: var(--blue); }
.unseen canvas { filter: brightness(0); opacity: 0.55; }

/* With larger type, a phone has no room for the Programme's words beside its pictures. */
@media (width < 20em) {
  dialog.programme { padding-inline: 16px; }
  .programme h2 .lettering { padding-inline: 40px; }
  .programme li, .programme .islands li { grid-template-columns: minmax(0, 1fr); }
  .programme li > :first-child { width: 5.4rem; }
}

dialog.confirm { border: 6px double var(--red); background: var(--paper); color-scheme: light; }
dialog.confirm :is(h2, p) { color: var(--navy); }
