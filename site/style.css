@import "stet/look";

@palette { color: #d5321f }

/* These are the inks of site/src/art/ink.stet. */
:root {
  --red: #d5321f;
  --gold: #f5b527;
  --blue: #1a549c;
  --navy: #12204a;
  --paper: #fbeecf;
  --radius: 3px;
  --font-sans: Rockwell, "Bookman Old Style", Georgia, "DejaVu Serif", serif;
}

body { background: var(--paper); }

main {
  display: grid;
  grid-template: minmax(0, 1fr) auto / minmax(0, 1fr);
  height: 100dvh;
  min-height: 20rem;
  padding: 10px 10px 0;
  color: var(--navy);
}

.stage {
  position: relative;
  container-type: size;
  overflow: hidden;
  border: 3px solid var(--navy);
  outline: 2px solid var(--red);
  outline-offset: 2px;
  user-select: none;
}

.sea { display: block; width: 100%; height: 100%; touch-action: none; }
