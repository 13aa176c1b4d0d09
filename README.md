# The Navigator Is Lying Down

This is a circus poster that you can play with. A double canoe, crowded with pigs, dogs, hens and coconuts, crosses a sea of red, gold and blue ink. You stir the water, the animals take the pratfalls, and a banner bills each accident as an act. Meanwhile the navigator lies in one hull with closed eyes and feels for the island's echo, until one arm rises and the canoe comes round.

The show tours six islands, and each has booked a particular performance. Give that performance on the way there, and you win the island's pennant. There are also 13 acts to find, and the Programme keeps the list.

## Start it, and win the first pennant

The show is a web page written in Stet. You need `stet`, and Node 22.15 or later. Stet's pages are experimental, and this one has only been tried in Chromium. Run this in the project's folder, and open http://127.0.0.1:8080.

    stet run --watch

The words under the picture say "Mount Matinee", and ask you to "Make the coconuts jump, with nobody overboard."

1. Click or tap once on the open water, near the canoe. The coconuts jump, and the banner bills "The Juggling Nuts".
2. Leave the sea alone, since more knocking would send a coconut overboard. Within about six seconds, "Booking open" changes to "Booking met".
3. Wait for the navigator to point. About half a minute after the page opened, the canoe lands, and the banner says "Loud cheers! The pennant is won."

The pennant now flies from the canoe, and six seconds later you're bound for Good Dog Atoll. If the wait is too long, press Hurry, which speeds the show up.

## What's proved, and what's only tested

A rule that's proved holds for every input, and `stet prove` checks that. A rule that's only tested has held in the cases that `stet test --scripts` tries, which needs Chromium. The sections below give every rule, and say which kind it is.

**The proofs cover the simulation's logic.** The navigator can't cheat, a landfall and a pennant have to be earned, everyone who goes overboard gets back on, and every accident that's spotted gets its turn on the banner. The show moves in ticks, 60 to a second, and most of the proofs are about what one tick may do. The compiler checks that only the frame loop plays ticks, and that each takes in the player's mischief.

**The arithmetic of the sea is only tested,** since it depends on floating-point trigonometry. So it isn't proved that the navigator's answer is the right one.

**Nearly all of the page is only tested.** That's the drawing, the layout, and how the page drives the simulation: keeping time, playing no extra tick, passing on each touch, key and resize, adding no mischief of its own, never swapping the voyage or the tour for another, and telling the tour of every tick and of which pennants are held. Every proved rule relies on that driving.

Some counters and indexes are checked at run time, as is that the arm is never lower than at rest or higher than fully raised.

## Stirring the sea

| Do this in the water | Or press | To raise | Which rouses |
|-|-|-|-|
| Scribble quickly | 1 | a chop | the hens |
| Drag slowly | 2 | a roll | the pigs |
| Stir in circles | 3 | a whirl | the dogs |
| Tap | 4 | a knock | the coconuts |

Keep one rhythm going, or mix them, to find the acts. The Programme has a hint for each, and names the keys. A key or its button has a glove make the gesture for you, for long enough to put someone overboard. Escape calls off the gloves.

Proved:
- No two kinds share a rhythm. A passenger is roused just when its own is strong enough where it stands, and never when only the others are running. Until then, one that's calm on deck doesn't leave it, for the air, another's back or the sea.
- A stir adds its swell and takes none away. It can be ignored only if 24 of that same rhythm are already running.
- Nobody ever carries more than four riders.
- Calling off the gloves leaves none, and leaves your own hands where they are.

Only tested:
- Each gesture raises its own swell, in any direction, on screens up to 1890 pixels wide.
- Each swell does throw its kind, and sets no other sliding. It takes two rhythms to make a stack, which can reach four riders, and all 13 acts can be brought about.
- Escape leaves the gloves' swells to run, and doesn't start a paused show. In a dialog it only closes the dialog.
- The gloves stay in the picture when its size changes.

## Going overboard

The animals and the coconuts can go over the side, but the crew have no way to fall.

Proved: nothing loses a passenger or changes its kind, and one that's overboard is back at its berth within five seconds of play, whatever the sea, the hands or the window do.

Only tested:
- The berths are on the deck, and all 21 passengers are standing there again after a storm.
- Everyone who goes overboard is seen in open water, inside the frame and below the horizon. A dive that would end on the island, or behind it, the sail or a hull, goes to the nearest clear side of the canoe. Only the drawing does that, so it has no say in who falls, when, or for how long.
- A swimmer is clear of the sail and the hulls for at least half a second, though a sailor or another passenger may be in front of it.
- If the island is moved onto a swimmer, the swimmer jumps clear at the next tick.

## The navigator

The island sends out faint rings. While one is lifting the hull, the high side is the side that it came from. The navigator trusts that reading only when the hull's heave, rise and tilt all fit the echo's size and beat, and points once 300 readings agree. Your swells spoil the fit, and a canoe that's skirting the edge of the sea then slows, so as not to slide off the arm's line. A raised arm, in these rules, is one that has finished rising.

**The navigator works only from the motion of the hull.** These are proved, at each tick:
- The hull is moved only by its own earlier motion and by the height of the water under it. The island starts a ring every 72 ticks, and each runs for 12 seconds wherever the island then goes.
- What the navigator believes follows from the earlier belief and the hull's motion alone. It starts blank, and is wiped only on leaving an island.
- The arm lies along the navigator's answer and rises, or sinks without turning when there's none.
- At sea, the canoe turns by that answer alone, and moves only the way that it's heading, as far as the edge of the sea allows. The island can stop it, by being in the way or by being reached.
- So if the hull moves the same, the belief, the arm and the heading are the same, wherever the island is and whether or not it's held.

**Mischief delays the answer, and a settled sea yields it.** These are proved too:
- Mischief reaches those on board only through the water. No stir, touch, move of the island or change of size alters the navigator, the arm, the passengers, the bills, the echo or the time. Only a change of size moves the canoe, and only to keep it in view. Whatever the hands are doing, the other rules of a tick still hold.
- A motion that the navigator doesn't take for the echo never brings an answer, changes its bearing or makes the navigator surer. A first answer takes all 300 readings, at one a tick at most.
- A tick with no hand or glove in the sea doesn't stir it, and six seconds after the last stir, no swell is left.
- Whatever the navigator believed, 360 readings of one bearing, with no other motion felt between them, make that bearing the answer.

Only tested:
- The formulas for the waves, the hull, the feeling and the helm are right, so that the hull in a settled sea gives the island's true bearing.
- Each rhythm is told apart from the echo, and holds the answer off while it's kept up. Stirring never turns the answer six degrees from the island.
- If you move the island, the arm may go on pointing at where it was, until the new echo has crossed the water and shaken the navigator's certainty.
- From 21 seconds after any mischief ends, or after a later crossing begins, the arm is up and within a degree of the island, on any shape of screen. A landfall follows, wherever the island is left.

## The island and the landfall

You can drag the island, or move it with the arrow keys, until the canoe lands there.

Proved:
- The canoe lands just when its bows are at the beach, the raised arm shows the navigator's own answer within six degrees of where the island now lies, and nobody is holding the island. So a canoe that reaches a held island waits until it's let go.
- A landfall counts once, its fireworks and its bill never come at sea, and the canoe leaves six seconds later.
- While a hand has the island, no tick takes it away, and no other finger or mouse can take it or move it. A lift or an interrupted touch lets it go. No tick at sea moves the island.

Only tested:
- The angles and the distance in those proofs are measured rightly, and a dragged island ends up under the hand.
- The arrow keys take the island round or past the canoe, until there's no room for it any further that way. They move it even while it's held.
- The island stays in view, and keeps clear of the canoe.

## The banner

An accident that comes again within three seconds is part of the same act, as is one whose act is still waiting for the banner. Any other gets a turn of its own, even if its last bill is still up. When many happen at once they take turns, so the banner can run behind. The navigator has two bills: One Calm Arm is due whenever the arm finishes rising at sea, and Landfall! at each landfall.

Proved:
- Every new accident that's spotted joins the queue, and nothing else does. The acts keep their order. One waits at most 101 ticks for each act in the queue, or 303 for each if the navigator's bills go ahead of it.
- An act then has the banner to itself for at least 100 ticks, which is a second and two thirds.
- The navigator's bills go ahead of every waiting act, once the act on the banner has had its 100 ticks. If one stays true, it's up within 101 ticks and stays for 100, so every landfall is billed within two seconds. It then gives way to any waiting act, and doesn't come back.
- One Calm Arm is dropped, shown or not, if the arm starts to sink or a landfall comes. Landfall! is up only while the canoe is at the beach.
- A passenger who counts as in the water is always spotted. A hen, dog or coconut is spotted riding just when one is, and a tower just when at least three hens are in one stack.

Only tested:
- The other accidents are spotted, a passenger counts as in the water from the splash until it's lifted out, and the banner and the Programme have the right words.
- With no act waiting, One Calm Arm stays until five seconds after the arm began to rise, and Landfall! until the canoe leaves.

## The tour

Each island has its own outline, an audience and a booking.

| Island | Its booking |
|-|-|
| Mount Matinee | The Juggling Nuts, in a dry performance |
| Good Dog Atoll | The Very Good Boy, in a performance where no act involves a hen or a pig |
| Breakfast Bay | Ham and Eggs, in a dry performance |
| Hush Rock | Any act going on at the tick when the arm finishes rising |
| Plunge Point | All four overboard acts, in one performance with nobody riding |
| Big Top | Grand Pandemonium, in a dry performance |

**A performance** begins when any act is going on at sea, whatever the banner shows. It ends after three seconds with none, or at the landfall, and is judged then. It's dry if it has no overboard act, and someone who's still in the air at the landfall spoils nothing. Grand Pandemonium involves hens and pigs, and The Bareback Barker involves a pig.

Proved, going by the acts that are spotted:
- A booking is met just as the table says, and stays met for that crossing. Until then you can try as often as you like. It stands spoiled just while it isn't met and the performance has an act that the island forbids.
- Nothing at the beach counts, and each crossing starts clean. The landfall's own tick is part of the crossing, and so is the tick when the canoe leaves, so an act that's still going on then counts.
- Hush Rock's booking is met on the spot, and can't be spoiled. Each time that the arm finishes rising counts, so move the island to get another try. An arm that's still up from the last island doesn't count.
- A pennant is earned just when the canoe lands with the booking met, and it's that of the island it was bound for. The page tries to save each pennant that's earned, and no other.
- The finale comes just when the booking is met and its pennant is the only one missing, and is drawn at no other landfall.
- The next island is the next without a pennant, going round the list, even if that's the same one. With all six won, none is skipped.
- A verdict goes by the pennants held at the landfall, and the next island by those held as the canoe leaves. They change neither the island under way nor its booking, so a fresh start or another tab doesn't either.

Only tested:
- The islands come in the table's order. The page opens on the first without a pennant, or on the first of all if all six are won.
- The words under the picture name the island, give its booking, and say whether that's open, met, missed or spoiled, and by what.
- The audience cheers a met booking, and otherwise waves politely. Landfall! names the island and the verdict, and each pennant that you hold flies from the canoe.
- Every booking can be met, by a recipe in site/src/rules/tour.tests. Plunge Point's works in about 94 voyages of 100, since now and then no hen or no coconut falls in.
- The islands are all alike to drag, to land at and in their echo, and the same mischief makes the same voyage at each. The compiler does check that the tour's rules can only read the voyage.

## Hurry and Pause

Hurry's button, or H, makes the show run four times as fast. The times in the other sections are by the show's own clock, so whatever is hurried is over four times as soon by yours. A beat, here, is a sixtieth of a second by your clock.

Proved:
- A beat plays one tick with Hurry off, and four with it on, unless a landfall, a bill or a hand cuts it short.
- Hurry keeps the usual pace for the first 100 ticks of each bill, and while a finger or the mouse is down in the water.
- A landfall turns Hurry off, so the time at the beach is never hurried.
- At sea, a press of Hurry turns it on or off however the booking stands, and either way starts a paused show. At the beach it does neither.
- New mischief turns Hurry off. That's a press in the picture, a gesture's button or key, or an arrow key.

Only tested:
- Hurry changes how soon things happen, and never what happens. Circles and a scribble keep their rhythm, and the mischief that turns it off takes effect as usual.
- The beats keep time even when frames come late, so a bill's reading time holds by your own clock, to within one of the screen's frames.
- Hurry stays on while it keeps the usual pace, and hurries again by itself once the bill has been read, or the last finger lifts or is interrupted. The invitation, a glove and a hand that holds the island slow nothing.
- Nothing else turns Hurry on or off, so each crossing begins at the usual pace. That includes Escape, a glove at work, a hand that's already down, and a click that the picture ignores, with Ctrl or another button of the mouse.
- The button shows whether Hurry is on, off or unavailable. H does nothing in a dialog, and holding it down counts as one press. Hurry is no mischief, so the invitation stays up.
- Hurry belongs to its own tab, and isn't saved.
- Pause and the Programme stop the show, and a hurried one goes on hurrying afterwards. If your device asks for reduced motion, the page starts paused.

## What's saved

A found act or a won pennant stays until you press "Start afresh" in the Programme. The browser keeps the list.

Proved: only the frame loop saves an act or a pennant, and saving one changes no other. Nothing else writes to the browser's storage but "Start afresh", which only removes, and only after a yes.

Only tested:
- The acts and pennants that you earn are saved, the Programme lists just those, and open tabs share them, even a tab that was asleep.
- The voyage and the count of islands start anew at each reload, and a remembered act is billed only when it happens again.
- "Start afresh" empties the list, and leaves the voyage and the banner alone. An act that's still going on is found again, as a storm's are at once, but one whose bill is merely up or waiting isn't. A pennant that's forgotten at the beach isn't won back by the same landfall.
- What's saved and can't be read counts as not found. If nothing can be saved, this visit's acts and pennants still count, with no warning.

## The picture and its words

Two things about the drawing are proved, besides the fireworks and the finale. The arm and the course are drawn from the voyage's own arm. Nothing is drawn over the title with the four basic strokes in ink.stet, which leaves out what's drawn straight on the canvas, as the water is. The compiler also checks that every still picture gets its pen from the one function that paints it again after a reset.

Only tested, with one font and in windows from 320 pixels wide:
- Whenever the title is shown, all of it can be read. The sail and the island pass behind it.
- No sailor covers the navigator's face, or the shoulder that the arm rises from, though the animals, the sail and the arm itself can. The pennants keep clear of the navigator's head and body.
- The bills fit in the sky. On a phone either way up, the invitation covers only open water, and moves to the sky after the first landfall.
- Each booking is whole, in a strip under the picture. No change of the words, the island or Hurry's button changes the picture's size.
- No button is alone on a row or cut off. Hurry is at least 44 pixels each way and covers nothing, and at the usual type all the buttons share one row.
- With the browser's type set from 16 to 24 pixels, the booking, how it stands, the navigator's line, the meter and the buttons grow, and keep clear of each other. The buttons may take a row or two of their own, and the picture is then shorter, down to about 150 pixels. A short window may scroll down, but neither the page nor the Programme scrolls sideways. The bills go by the picture's size, and don't grow.
- After the browser resets its graphics, everything that was on show comes back by the first frame after its recovery. The voyage goes on from where it was, and a paused show stays paused.

Tests also read back the islands and their audience, the pennants, the finale, the course, the pointing finger, the water and the passengers. The rest of the drawing was checked by eye.

## Limits

- A swell dies with distance, so a roll from the far end of a very wide screen may move no pig. That includes the Roll button's glove on a phone on its side.
- A gesture has to grow with a very large screen. At 3840 pixels wide, a scribble of 50 pixels raises a knock, and one of 60 a chop.
- In a window under 320 pixels high, or a short one with larger type, the buttons may be out of view. A swipe on the picture stirs the sea, so the page scrolls only from the strip below it.
- Where the picture is very short, as on half of a phone's screen or a small phone with larger type, a bill can reach below the sky and cover part of the island and the sail.
- If the browser never reports a mouse's release, that hand stays down until the next click. Until then it keeps hold of the island, or keeps Hurry to the usual pace.
- A pennant that couldn't be saved isn't saved later when there's room, so a reload loses it. A browser that's killed outright may lose its last minute of saves.

## The code

- site/src/rules/ is the simulation, with no vars or views. Start at voyage.stet, whose ticks keep the laws in laws.stet. tour.stet watches the voyage, and booking.stet judges a crossing.
- site/src/art/ draws it on a 2D canvas, and has the page's own alphabet. Start at scene.stet. swimmers.stet decides where each passenger is drawn.
- site/src/ is the page. show.stet has the state, and input.stet is what the player does to it. frames.stet is the loop, which has pace.stet play the ticks and picture.stet paint them. playbill.stet has the bills' words, found.stet keeps the acts and the pennants, and the other files are views.
- Tests are beside what they test, and share the helpers in site/src/testing/. rules/mischief.tests plays whole games, and layout.tests measures the page. The laws and the tests' plain models repeat the rules on purpose, so don't merge one with the code that it checks.
- test/ has scripts that drive Chromium itself, for larger type, the cursor and a reset of the graphics. larger-type.mjs tries a share of the windows with each size of type, and slow/larger-type.sh tries them all.

The page uses Stet's look, icons, dialog and shortcuts. It leaves out widgets/toasts, since the banner is one placard that keeps the simulation's time and pauses with it, and the booking is always on show. It leaves out extra/gestures, which pans and zooms where this needs a stroke's rhythm, and extra/data_table, since the Programme is a set of pictures with nothing to sort. It saves a key for each act and each pennant, and leaves out `storage.slot`, where two tabs can lose each other's change, `storage.records`, which asks "Leave site?" while the storage is full, and `storage.watch`, which didn't catch up in the test of a sleeping tab.
