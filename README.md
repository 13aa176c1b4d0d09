# The Navigator Is Lying Down

A circus poster that you can stir. A double canoe, crowded with pigs, dogs, hens and coconuts, crosses a sea of red, gold and blue ink. You raise the swells, the animals take the pratfalls, and each accident is billed as an act. The navigator lies in one hull with closed eyes and feels for the island's echo, until one arm rises and the canoe comes round.

It's a web page written in Stet, whose pages are experimental. It has only been tried in Chromium.

    stet run --watch    # serves the page, and needs Node 22.15 or later
    stet test --scripts # the page's tests and the scripts need Chromium
    stet prove

## How to play

| Do this in the water | Or press | To raise |
|-|-|-|
| Scribble quickly | 1 | a chop |
| Drag slowly | 2 | a roll |
| Stir in circles | 3 | a whirl |
| Tap | 4 | a knock |

Each kind of passenger answers to one of those. Keep one going, or mix two, to find all 13 acts. A stack takes up to four riders. The Programme has a hint for each act, and names the keys. The four buttons have a glove make the gesture for you. A glove goes on long enough to put someone overboard, so Escape calls them all off, and leaves their swells to run. It doesn't start a paused show, and in a dialog it only closes the dialog.

Drag the island, or move it with the arrow keys. Leave the sea alone, and the navigator will find it. After each landfall the tour goes on. If your device asks for reduced motion, the page starts paused.

The arrow keys move the island even while it's held.

The limits:
- A swell dies with distance, so a roll from the far end of a very wide screen may move no pig. That includes the Roll button's glove on a phone on its side.
- A gesture has to grow with a very large screen. At 3840 pixels wide, a scribble of 50 pixels raises a knock, and one of 60 a chop.
- In a window under 320 pixels high, or a short one with larger type, the buttons may be out of view. A swipe on the picture stirs the sea, so the page scrolls only from the strip below it.
- Where the picture is very short, as on half of a phone's screen or a small phone with larger type, a bill can reach below the sky and cover part of the island and the sail.
- If the browser never reports a mouse's release, that hand stays down until the next click. Until then it keeps hold of the island, or keeps Hurry to the usual pace.

## The tour

The show tours six islands. Each has its own outline, an audience and a booking, and all are alike to drag, to land at and in their echo.

| Island | Its booking |
|-|-|
| Mount Matinee | The Juggling Nuts, in a dry performance |
| Good Dog Atoll | The Very Good Boy, in a performance where no act involves a hen or a pig |
| Breakfast Bay | Ham and Eggs, in a dry performance |
| Hush Rock | Any act going on at the tick when the arm finishes rising |
| Plunge Point | All four overboard acts, in one performance with nobody riding |
| Big Top | Grand Pandemonium, in a dry performance |

**A performance** begins when any act is going on at sea. It ends after 180 ticks with none, which is three seconds, or with the landfall's tick, and is judged then. It's dry if it has no overboard act. What happens on deck counts, whatever the banner shows. Try as often as you like: a met booking stays met for that crossing. Nothing at the beach counts, and each crossing starts clean. The words under the picture name the island, give its booking, and say whether that's open, met, or spoiled for this performance, and by what.

**A landfall with the booking met wins the island's pennant,** if it isn't won already. The audience cheers, and the pennant flies from the canoe. Otherwise they wave politely. Landfall! names the island and the verdict, and the landfall that wins the last of the six gets a finale.

**The page opens on the first island without a pennant.** As the canoe leaves one, the next without a pennant follows, going round the list, even if that's the same island. With all six won, the page opens on the first, and none is skipped.

**Pennants are saved, shared between tabs and emptied by "Start afresh",** just as the acts are, and the Programme shows them. Neither that nor another tab changes the island under way, or how its booking stands.

The finer points:
- The landfall's own tick is part of the crossing, and so is the tick when the canoe leaves. An act that began at the beach counts if it's still going on then.
- An overboard act begins with the splash. Someone who's still in the air at the landfall spoils nothing.
- Grand Pandemonium involves hens and pigs, and The Bareback Barker involves a pig.
- Hush Rock's booking is met on the spot, and can't be spoiled. Each time that the arm finishes rising counts, so move the island to get another try. An arm that's still up from the last island doesn't count.
- A verdict goes by the pennants held at the landfall, and the next island by those held as the canoe leaves. A pennant that's forgotten at the beach isn't won back by the same landfall.

## Hurry

**While Hurry is on, the show runs four times as fast.** Its button, or H, turns it on anywhere at sea, however the booking stands. At the beach it's unavailable, and H does nothing there or in a dialog. Holding H down counts as one press.

**It stays on until you press it again, make new mischief, or land.** New mischief is a press in the picture, a gesture's button or key, or an arrow key, and takes effect as usual. The six seconds at the beach are never hurried, and the next crossing begins at the usual pace. Pause and the Programme still stop the show, and it goes on hurrying afterwards. Hurry belongs to its own tab, and isn't saved.

**It keeps the usual pace while you read or stir,** and then hurries again by itself. That's for the first 100 ticks of each act's bill and of One Calm Arm, and while a finger or the mouse is down in the water, until the last one lifts or is interrupted. Hurry stays on meanwhile, and shows as on. The invitation, a glove and a hand that holds the island slow nothing.

**It changes how soon things happen, and never what happens.** The times in the other sections are by the show's own clock, so whatever is hurried is over four times as soon by yours.

The finer points:
- Any press of Hurry at sea starts a paused show, even the one that turns it off. At the beach, a paused show stays paused.
- Hurry is no mischief, so the invitation stays up.
- A glove that's at work, or a hand that's already down, carries on and leaves Hurry on.
- Escape leaves Hurry on, and so does a click that the picture ignores, with Ctrl or another button of the mouse.

## How the navigator does it

The island sends out faint rings. While one is lifting the hull, the high side is the side that it came from. The navigator trusts that reading only when the hull's heave, rise and tilt all fit the echo's size and beat, and points once 300 readings agree. Your swells spoil the fit, and a canoe that's skirting the edge of the sea then slows, so as not to slide off the arm's line. A raised arm is one that has finished rising. If you move the island, the arm may go on pointing at where it was, until the new echo has crossed the water and shaken the navigator's certainty.

## The rules, and how they're kept

The show moves in ticks, 60 to a second, and most of the proofs are about what one tick may do. That's set out in site/src/rules/laws.stet. The compiler checks that ticks are played only by the frame loop, which moves and paints the show, and that each takes in the hands and gloves.

One gap is shared by all the rules below: **how the page drives the simulation is mostly just tested.** That covers keeping time, playing no extra tick, passing on each touch, key and resize, adding no mischief of its own, and never swapping the voyage or the tour for another. It also covers telling the tour of every tick, and of which pennants are held.

Some counters and indexes are checked at run time, as is that the arm is never lower than at rest or higher than fully raised.

**The navigator works only from the motion of the hull.**
- Proved, at each tick:
  - The hull is moved only by its own earlier motion and by the water under it, and only the height of that water counts. The island starts a ring of its echo every 72 ticks, and each runs for 12 seconds wherever the island then goes.
  - What the navigator believes follows from the earlier belief and the hull's motion alone. It starts blank, and is wiped only on leaving an island, six seconds after the landfall.
  - The arm lies along the navigator's answer and rises, or sinks without turning when there's none.
  - At sea, the canoe turns by that answer alone, and moves only the way that it's heading, as far as the edge of the sea allows. The island can stop it, by being in the way or by being reached.
  - So if the hull moves the same, the belief, the arm and the heading are the same, wherever the island is and whether or not it's held.
- Tested: the formulas in those steps, for the waves, the hull, the feeling and the helm, and that the navigator learns of a move only when the new echo arrives.

**Mischief reaches those on board only through the water.**
- Proved: no stir, touch, move of the island or change of size alters the navigator, the arm, the passengers, the bills, the echo or the time. A change of size moves the canoe only to keep it in view, and the others don't move it at all. Whatever the hands are doing, the other rules of a tick still hold.

**Mischief delays the answer.**
- Proved: a motion that the navigator doesn't take for the echo never brings an answer, changes its bearing or makes the navigator surer. A first answer takes at least 300 readings of the echo, at one a tick at most.
- Tested: each of the four rhythms is told apart from the echo, and holds the answer off while it's kept up. In generated runs, on any shape of screen and over several crossings, stirring never turns the answer six degrees from the island.

**A settled sea always yields the right answer.**
- Proved: a tick with no hand or glove in the sea doesn't stir it, and six seconds after the last stir, no swell is left. Whatever the navigator believed, 360 readings of one bearing, with no other motion felt between them, make that bearing the answer.
- Tested: that the hull in a settled sea gives the island's true bearing. Generated games mix three fingers, the gloves, a held island, the arrow keys and changes of size, on any shape of screen. From 21 seconds after the mischief ends, or after a later crossing begins, the arm is up and within a degree of the island at every tick, and the game is followed through three landfalls. All of that depends on floating-point trigonometry, and isn't proved.

**A landfall has to be earned.** It counts only when the bows are at the beach, the arm has finished rising and points within six degrees of where the island now lies, and nobody is holding the island. Until then there are no fireworks, no bill and no count, and the island can still be moved. A canoe that reaches a held island waits off the beach, and may land as soon as it's let go or the touch is interrupted.
- Proved: however the island got where it is, there's no landfall unless the bows are at the beach and the raised arm shows the navigator's own answer, within six degrees of the island. When all that holds and the island is free, the canoe does land, and it counts once. The fireworks and the landfall's bill never come at sea.
- Proved: while a hand has the island, no tick makes a landfall or takes it from the hand, and no tick at sea moves it. No other finger or mouse can take it or move it, and a lift or an interruption lets it go.
- Tested: that the angles and the distance in those proofs are measured rightly, that the island ends up under the hand, and that a settled sea does bring a landfall, wherever the island is left.

**The arrow keys take the island round or past the canoe,** until there's no room for it any further that way. This is only tested, for all four keys on any shape of screen, as is that the island stays in view and keeps clear of the canoe.

**Everyone who goes overboard is seen in the water, and gets back on.** Wherever the island lies, they splash down and are hauled in through open water, neither on the island nor hidden by it. A dive that would end there, or behind the sail or a hull, goes to the nearest clear side of the canoe. The one exception is an island that's moved onto a swimmer, who is on it or under it until the show's next tick, and then jumps clear. Only the drawing knows of this, so it changes nothing about who goes overboard, when, or for how long.
- Proved: nothing loses a passenger or changes its kind, and one that's overboard is back at its berth within five seconds of play, whatever the sea, the hands or the window do.
- Tested: the berths are on the deck, and all 21 are standing there again after a storm. On any screen and course, a swimmer is drawn inside the frame and below the horizon, and clear of an outline that holds all six islands. It's clear of the sail and the hulls for at least half a second, though a sailor or another passenger may be in front of it. The crew have no way to fall.

**Each kind has its own rhythm.**
- Proved: no two kinds share one. A passenger is roused just when its own rhythm is strong enough where it stands, and never when only the others are running. Until it's roused, one that's calm on deck doesn't leave it, for the air, another's back or the sea.
- Proved: a stir adds its swell and takes none away. It can be ignored only if 24 of that same rhythm are already running.
- Proved: nobody ever carries more than four riders.
- Tested: each gesture raises its own swell, in any direction and on screens up to 1890 pixels wide. Each swell does throw its kind and sets no other sliding, and it takes two rhythms to make a stack, which can reach four riders. The gloves stay in the picture when its size changes.

**Each accident is billed, for long enough to read.** Hurried or not, that's at least a second and two thirds by your own clock, to within one of the screen's frames. An accident that comes again within three seconds is part of the same act, as is one whose act is still waiting for the banner. Any other gets a turn of its own, even if its last bill is still up. When many happen at once they take turns, so the banner can run behind.
- Proved: every new accident that's spotted joins the queue for the banner, and nothing else does. It waits at most 101 ticks for each act in the queue, or 303 for each if the navigator's bills go ahead of it. Then it has the banner to itself for at least 100.
- Proved: Hurry speeds up none of those 100 ticks, nor those of the navigator's bills.
- Proved: a passenger who counts as in the water is always spotted. A hen, dog or coconut is spotted riding just when one is, and a tower just when at least three hens are in one stack.
- Tested: when a passenger counts as in the water, spotting the other accidents, that all 13 can be brought about, what the banner and the Programme say, and how long a hurried storm's bills are up by the clock.

**The navigator gets top billing, and only while it's true.** One Calm Arm is due whenever the arm finishes rising at sea, and Landfall! whenever a landfall is declared. Each goes ahead of every waiting act, once the act on the banner has had its 100 ticks. It stays for at least 100, and then gives way to any waiting act, and doesn't come back. With none waiting, One Calm Arm stays until five seconds after the arm began to rise, and Landfall! until the canoe leaves. One Calm Arm is dropped, shown or not, if the arm starts to sink or a landfall comes.
- Proved: all of that, except how long a bill stays on when no act is waiting. The acts keep their order. Either bill, if it stays true, is up within 101 ticks and stays for 100, so every landfall is billed within two seconds. One Calm Arm is only up while the arm is raised at sea, and Landfall! while the canoe is at the beach.
- Tested: how long each stays on when no act is waiting. In generated games, the banner agrees with a plain model at every tick. The page shows each bill ahead of a storm's acts.

**A pennant is won only by landing at its island with the booking met on that crossing, and every such landfall earns it.**
- Proved, at each tick:
  - A booking is met just as the tour's table and its rules for performances say, going by the acts that are spotted, and then stays met. It stands spoiled just when it isn't met and the performance has an act that the island forbids. Nothing changes at the beach, and each crossing starts clean.
  - A pennant is earned just when the canoe lands with the booking met, and it's that of the island it was bound for. The page tries to save each pennant that's earned, and no other.
  - The next island is the next in the list without a pennant, and none is skipped once all six are won. The pennants held change neither the island under way nor its booking.
  - The verdict is the finale just when the booking is met and its pennant is the only one missing, and the finale is drawn for no other verdict.
- Tested: spotting the acts, as above, that the list is in the table's order, that the page starts the tour from the saved pennants, and what the words and the Programme say. In generated games, with pennants coming and going, the tour agrees with a plain model. A recipe for each booking, given in site/src/rules/tour.tests, is tried on up to 100 voyages. Plunge Point's works in about 94 of 100, since now and then no hen or no coconut falls in.

**The tour never touches the voyage.** The compiler checks that the tour's rules can only read it. That the rest of the page treats every island alike is only tested.
- Tested: the picture is the same size whatever the island and its booking, and two tabs on different islands, with the same tap, have the same navigator and sail all the way to the beach.

**Hurry changes how soon things happen, and never what happens.** That it never changes what happens is only tested. A beat, here, is a sixtieth of a second by your clock.
- Proved: a beat plays one tick with Hurry off, and four with it on at sea. It's cut short only by a landfall, which turns Hurry off, or when the show needs its usual pace. No beat plays a second tick with a hand in the water.
- Proved: at sea, a press of Hurry turns it on or off and starts a paused show, and at the beach it does neither. Putting a hand in the picture, calling a glove or pushing the island turns it off.
- Tested: that the beats keep time, even when frames come late, that only a new bill or a hand in the water needs the usual pace, that circles and a scribble keep their rhythm, that nothing else turns Hurry on or off, and the button, the key, the dialogs, a reload and a second tab. One stormy crossing is played both ways from the same seed. At over 30 of its ticks it has the same words, and the same inks at 60 points on and around the canoe, and it finds the same acts and wins the same pennant.

**Escape calls off every glove.**
- Proved: calling them off leaves none, and leaves the player's own hands as they were.
- Tested: the key, in and out of a dialog, and that the swells run on.

**A found act or a won pennant stays until you start afresh, and the Programme lists no other.** The browser keeps the list, and open tabs share it. The voyage and the count of islands start anew at each reload, and a remembered act is billed only when it happens again. "Start afresh" asks first, and then empties the list, leaving the voyage and the banner alone. What's saved and can't be read counts as not found. If nothing can be saved, this visit's acts and pennants still count, with no warning. A pennant that wasn't saved isn't saved later when there's room, so a reload loses it. An act is found at any tick when it's happening, so one that's still going on after a fresh start counts again, as a storm's do at once, and one whose bill is merely up or waiting doesn't. A browser that's killed outright may lose its last minute of saves.
- Proved, of the browser's storage: only the frame loop saves an act or a pennant, and saving one changes no other. Nothing else writes there but "Start afresh", which only removes, and only after a yes.
- Tested: that the acts added are those that happened, that what's added is saved, that the Programme lists just those, even when they can't be saved, and all the rest: a reload, two tabs at once, a tab that was asleep, nonsense in the list and a full storage.

**The words leave the picture alone.** This is only tested, with one font, and first at the browser's usual size of type. On 27 sizes of screen from 320 pixels up, the bills fit in the sky, including each island's Landfall! and each verdict. Each booking is whole, whether open, spoiled or met, in a strip under the picture, and neither it nor the navigator's line ever changes the picture's size. On those and 120 more widths, no button is alone on a row or cut off, and Hurry is at least 44 pixels each way. On the 27, whether it's on, off or unavailable, Hurry shares the other buttons' row, covers nothing, and takes no height from the picture. On a phone either way up, the invitation covers only open water, and moves to the sky after the first landfall.

**Larger type leaves the words whole.** With type from 16 to 24 pixels, in windows from 320 wide, the booking, how it stands, the navigator's line, the meter and the buttons grow with the setting and keep clear of each other. The buttons may take a row or two of their own. The picture is then shorter, down to about 150 pixels, but never changes size as the words change. A short window may scroll down, and neither the page nor the Programme scrolls sideways. The bills go by the picture's size, and don't grow.
- Tested, with one font: each whole size of type, at all six islands and with each kind of line from the navigator. The gate shares 81 windows out among the sizes, and slow/larger-type.sh tries them all with each.

**No sailor covers the navigator's face, or the shoulder that the arm rises from.** This is only tested: by the sailors' outlines, on every degree of course and however the canoe leans, and by pixels on the first crossing. The animals, the sail and the arm itself can still come in front. The pennants' outlines are tested in the same way, and keep clear of the navigator's head and body.

**Whenever the title is shown, all of it can be read.** The sail and the island pass behind it.
- Proved: nothing is drawn after the title with the four basic strokes in ink.stet. That leaves out what's drawn straight on the canvas, as the water is.
- Tested: a row of its pixels stays as it was while the canoe sails under it, on three shapes of screen.

**After the browser resets its graphics, everything that was on show comes back,** by the first frame after its recovery. The voyage goes on from where it was, and a paused show stays paused.
- The compiler checks that every still picture gets its pen from the one function that paints it again.
- Tested: Chromium's GPU process is ended during play, in a pause, and with the Programme open over a bill. Each canvas then looks as it did before.

Of the rest of the drawing, it's only proved that the arm and the course are drawn from the voyage's own arm. Page tests read back six different islands, the audience waiting, waving and cheering, each pennant, the finale's garland, the course, the water's ink, the finger pointing at an island in each quarter, pigs in the water on both sides of the canoe and then on deck again, a hen and a dog in the water and then their inks at all ten of their berths, a coconut's pool off the bows, a pig in the water beside the island, and an island that's carried during a pause. The rest was checked by eye.

## The code

- site/src/rules/ is the simulation, with no vars or views. Start at voyage.stet. tour.stet watches the voyage, and booking.stet judges a crossing. mischief.tests and tour.tests play whole games.
- site/src/art/ draws it on a 2D canvas, and has the page's own alphabet. Start at scene.stet. swimmers.stet watches the voyage, to keep swimmers in open water.
- site/src/show.stet has the state, the frame loop and Hurry, playbill.stet has the billing, found.stet keeps the acts and the pennants, and the other files there are views.
- test/ has scripts that drive Chromium itself, for larger type and a reset of the graphics.

The page uses Stet's look, icons, dialog and shortcuts. It leaves out widgets/toasts, since the banner is one placard that keeps the simulation's time and pauses with it, and the booking is always on show. It leaves out extra/gestures, which pans and zooms where this needs a stroke's rhythm, and extra/data_table, since the Programme is a set of pictures with nothing to sort. It saves a key for each act and each pennant, and leaves out `storage.slot`, where two tabs can lose each other's change, `storage.records`, which asks "Leave site?" while the storage is full, and `storage.watch`, which didn't catch up in the test of a sleeping tab.
