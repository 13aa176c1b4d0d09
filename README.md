# The Navigator Is Lying Down

A circus poster that you can stir. A double canoe, crowded with pigs, dogs, hens and coconuts, crosses a sea of red, gold and blue ink. You raise the swells, the animals take the pratfalls, and each accident is billed as an act. The navigator lies in one hull with closed eyes and feels for the island's echo, until one arm rises and the canoe comes round.

It's a web page written in Stet, whose pages are experimental. It has only been tried in Chromium.

    stet run --watch    # serves the page, and needs Node 22.15 or later
    stet test           # the page's tests need Chromium
    stet prove

## How to play

| Do this in the water | Or press | To raise |
|-|-|-|
| Scribble quickly | 1 | a chop |
| Drag slowly | 2 | a roll |
| Stir in circles | 3 | a whirl |
| Tap | 4 | a knock |

Each kind of passenger answers to one of those. Keep one going, or mix two, to find all 13 acts. The Programme has a hint for each, and starts afresh when the page is reloaded. The four buttons have a glove make the gesture for you.

Drag the island, or move it with the arrow keys. Leave the sea alone, and the navigator will find it. After each landfall there's another island. If your device asks for reduced motion, the page starts paused.

## How the navigator does it

The island sends out faint rings. While one is lifting the hull, the high side is the side that it came from. The navigator trusts that reading only when the hull's heave, rise and tilt all fit the echo's size and beat, and points once 300 readings agree. Your swells spoil the fit, and a canoe that's skirting the edge of the sea then slows, so as not to slide off the arm's line. If you move the island, the arm can go on pointing at the old place until the new rings arrive.

## The rules, and how they're kept

**The navigator works only from the motion of the hull.**
- Proved: at each tick, what the navigator believes follows from the earlier belief and the hull's motion alone, whether or not the island is held, unless it starts afresh after a landfall. Moving the island changes nothing but the island.
- Tested: the navigator learns of a move only when the new echo arrives.

**Mischief delays the answer.**
- Proved: a feeling that isn't taken for the echo never raises the arm, turns it or makes the navigator surer. A first answer takes at least 300 readings.
- Tested: each of the four rhythms is told apart from the echo, and holds the answer off while it's kept up. In generated runs, stirring never turns the arm six degrees from the island.

**A settled sea always yields the right answer.**
- Proved: six seconds after the last stir, no swell is left. Whatever the navigator believed, 360 readings of one bearing, with no confusion between them, leave the arm pointing exactly along it.
- Tested: that the hull in a settled sea gives the island's true bearing, that the arm comes within a degree of it after any mischief, and that the canoe gets there on any shape of screen. Those depend on floating-point trigonometry, and aren't proved.

**A landfall has to be earned.** It counts only when the bows are at the beach, the arm has finished rising and points within six degrees of where the island now lies, and nobody is holding the island. Until then there are no fireworks, no bill and no count, and the island can still be moved. A canoe that reaches a held island waits off the beach, and may land as soon as it's let go or the touch is interrupted.
- Proved: nothing declares or counts a landfall unless the bows and the arm are like that, however the island got where it is. While a hand has the island, no tick makes a landfall or takes the island away.
- Tested: that the angles and the distance in that proof are measured rightly, that the arm follows the navigator's answer, that the island follows the hand until it's let go, and that a settled sea does bring a landfall, wherever the island is left.

**The arrow keys take the island round or past the canoe,** until there's no room for it any further that way. This is only tested, for all four keys on any shape of screen, as is that the island keeps clear of the canoe.

**Everyone who goes overboard gets back on.**
- Proved: no tick loses a passenger or changes its kind, and one that's overboard is back at its berth within five seconds of play, whatever the sea does.
- Tested: the berths are on the deck, and all 21 are standing there again after a storm. The crew have no way to fall.

**Each kind has its own rhythm.** This is only tested: each gesture raises its own swell, each swell throws just its own kind, and it takes two rhythms to make a stack.

**Each accident is billed.** An accident that comes again within three seconds is part of the same act. When many happen at once they take turns, so the banner can run behind.
- Proved: an act that's newly spotted is put in the queue, and leaves it only from the front, after at least 100 ticks there.
- Tested: spotting the accidents, that all 13 can be brought about, and what the banner and the Programme say.

**Whenever the title is shown, all of it can be read.** The sail and the island pass behind it.
- Proved: once the title is drawn, the scene calls none of the four functions in ink.stet that put ink down.
- Tested: a row of its pixels stays as it was while the canoe sails under it, on three shapes of screen.

Nothing else about the drawing is proved. Page tests read back the island, the course, the pigs and the water's ink. The rest was checked by eye.

## The code

- site/src/rules/ is the simulation, with no vars or views. Start at voyage.stet.
- site/src/art/ draws it on a 2D canvas, and has the page's own alphabet. Start at scene.stet.
- site/src/show.stet has the state and the frame loop, playbill.stet has the billing, and the other files there are views.

The page uses Stet's look, icons, dialog and shortcuts. It leaves out widgets/toasts, since the banner is one placard that keeps the simulation's time and pauses with it. It leaves out extra/gestures, which pans and zooms where this needs a stroke's rhythm, and extra/data_table, since the Programme is a set of pictures with nothing to sort.
