# Reviews

## 2027-01-08, of 6fcd7d9 (after Hurry)

One bug was found, in the layout. None was found in the voyage, the tour or what's saved.

### What was tried

The built page, in headless Chromium with the DejaVu Serif font:
- Hurry's case 1 by a real clock, and Hurry with a held Enter, Caps Lock, a second finger, the dialogs and the finale.
- Keys and a held Escape in both dialogs, an island let go outside the picture or under the Programme, and hand-made gestures at 12, 30 and 60 frames a second.
- A storage that's really full, one that's blocked, a killed browser, two tabs that both land the sixth pennant, and a fresh start at the beach.
- Every third width from 320 to 1400 with three of the longer bookings, short windows, dark mode, forced colors and larger type.
- 1,000 random steps, with windows down to 30 pixels wide. Nothing panicked, Hurry was unavailable just at the beach, and a landfall always followed.

The rules alone, on 12 shapes of screen:
- Each button's glove, every 20 seconds over 12 crossings. None brought about another kind's act.
- 600 voyages of steady stirring from one spot. The answer was never more than 4.1 degrees off.

### The bug

**With larger type set in the browser, the words under the picture overprint and are cut off.**
- Input: set Chromium's font size to "Very large" (24 pixels), and open the page at 1280 by 800 with nothing saved.
- Right answer: the booking and the navigator's line can be read whole. README.md says that each booking is whole in a strip under the picture, and Hurry's case 6 asks for both at this size. README.md tests that with one font, but this is an ordinary setting, for those who most need legible words.
- What it did: "The navigator feels for the island's echo." is a column one or two words wide. It's printed over "Mount Matinee", its first word is behind the picture, and its end and the meter are below the window. At Plunge Point, 8 seconds after pressing 1, 2, 3 and 4, the booking's second line is overprinted too, and "Performance spoiled by" has its reason hidden behind the buttons.
- At "Large" (20 pixels), the words can still be read at this size, but the meter is cut off and the page scrolls. The booking overflows its strip at 320 by 568 and 568 by 320.

### For the owner to decide

README.md names each of these, so none is counted as a bug.

1. **Should Hurry change the gesture of a hand that's already down?** At Good Dog Atoll, stir circles with the mouse, about one a second: the dogs spin, and the booking stays open. Do the same, but press H just after the button goes down: no dog spins, a pig goes overboard, and the performance is spoiled. A scribble turns into a roll too. The ticket says that Hurry never changes what happens.
2. **Should a hurried bill be long enough to read?** Press 1, 2, 3, 4 and then H at 1 second. Twelve bills in a row, One Calm Arm among them, were each up for about 0.4 seconds. An earlier ticket asked that every accident be billed "for long enough to read".
3. **Should the Roll button always move a pig?** README.md's "very wide screen" includes a phone on its side. At 844 by 344, press Left 10 times and Up 5 times at 1 second, and 2 at 83 seconds, as the second crossing begins. The glove works, and no act follows. With the island left alone, that was 3 of 52 presses on such a screen. The player can't choose where the glove stirs.
4. **Should the page say when a pennant wasn't saved?** With the storage full, tap at 1 second and land. The pennant flies as usual, with no warning. It isn't saved once there's room again, so a reload loses it.
5. **Should "Start afresh" in a storm leave the list empty?** Press 1, 2, 3 and 4 at 1 second, and start afresh at 8. The count is 0, and then 9 of 13 a quarter of a second after the Programme closes, with no new mischief.

### What's called proved

These six slips were made together in a copy, and all 147 claims still proved. The tests weren't run on it. README.md now says which parts are only tested.
- The frame loop plays an extra tick outside any beat, which the tour never hears of.
- The page raises a roll at each tick while Hurry is on, or while it's bound for Big Top.
- The tour is always told that no pennant is held.
- With the storage full, finding one act marks every act and pennant for the visit.
- Hush Rock and Plunge Point swap places in the tour.
- A passenger who's overboard counts as in the water for one tick only.

## 2027-01-08, of b48da19 (a second look)

Two bugs were found, both in the drawing. None was found in the navigator, the tour or what's saved. The code is the same as at the review above, so its bug and its questions still stand.

### What was tried

The built page, in headless Chromium, mostly with its frames stepped by a script. Times are from the page's opening with nothing saved, at 1280 by 800 unless another size is given.
- Storms in the last seconds of a crossing, with the island to the north and to the south, and ten landfalls by eye with all six pennants flying.
- A reset of the browser's graphics, while playing and while paused.
- 431 crossings in one visit, with random gloves, Escape, Hurry and the Programme, and the painting mostly stubbed out. Nothing panicked or stuck, and the heap leveled off at 4.5 MB.
- Recipes for five bookings, all but Hush Rock's, on three phones and a tablet. They worked in 98 of 100 voyages, and both misses were at Plunge Point.
- 24 to 144 frames a second. The answer came at 10.7 seconds at each rate.
- Leaving the page and coming Back, with the saved list changed meanwhile, and double taps on "Start afresh". Nothing was lost.
- Other keyboard layouts, the number pad, two mouse buttons at once, and dragging with all the text selected.
- Gestures on screens up to 3840 pixels wide, four bills on 84 short windows, and the Programme on a small phone.

### The bugs

**1. Near the beach, a passenger who goes over the bows swims on dry land.**
- Input: press 2 at 26 seconds, and watch the island at 34.
- Right answer: the pig comes down in the sea. README.md says that everyone who goes overboard is seen in the water. It allows for the island being in front of a swimmer, but not for a swimmer on the island.
- What it did: in 14 of 20 voyages, a pig splashed down on the sand at the foot of the volcano, under the bill The Salt Pork Plunge. It floundered there among the audience, half sunk in a pool of its own.
- It also happens before the landfall, where it counts. With 4 pressed at 27 seconds instead, a coconut did the same in 5 of 20.

**2. After the browser resets its graphics, the title is gone for the rest of the visit.**
- Input: with the canvas drawn by the GPU, end Chromium's GPU process, which it restarts by itself. That stands in for a driver's reset, so it will be rare. Here the flags were `--use-gl=angle --use-angle=swiftshader --enable-unsafe-swiftshader --ignore-gpu-blocklist --enable-gpu-rasterization`, and the DevTools command was `Browser.crashGpuProcess`.
- Right answer: the whole poster comes back, as the sea does. README.md says that all of the title can be read whenever it's shown.
- What it did: the show went on, but the sky had no title, the navigator's portrait was an empty blue disc, and the invitation had a gap in place of "Stir the Sea". The title and the portrait were still missing after a landfall and a change of size. With the show paused, the whole picture went blank, and was still blank 10 seconds later.

### For the owner to decide

None of these is counted as a bug. The first four are gaps that README.md names, or lie beyond the sizes that it says are tested.

1. **Should the island hide a whole swimmer?** Press Down 20 times at 1 second, and 2 at 30. In 20 of 20 voyages a pig went in where the island stands. In those that were looked at, it was out of sight for over a second of The Salt Pork Plunge, until the island shrank away. Bug 1's cure may settle this too.
2. **Should a small scribble be a chop on a large screen?** At 3840 by 2000, scribble 50 pixels wide, four times a second, for two seconds. No hen flies, and letting go makes the coconuts jump. At 60 pixels it's a chop, and at 1280 by 800 or 2560 by 1300, 30 is enough.
3. **Should the buttons show in a window under 320 pixels high?** At 780 by 280, which is a small phone on its side with its toolbar showing, only the top 9 pixels of each button are in view, and the navigator's line is cut off. A swipe on the picture stirs the sea, so the page scrolls only from the thin strip below it.
4. **Should a bill keep to the sky on half of a phone's screen?** At 360 by 340, press 4 at 1 second. The bill covers the top half of the island and the top of the sail. At 320 pixels high and up to 512 wide, a bill takes a third of the picture's height.
5. **Should the island be dropped when the mouse comes back with no button down?** Pick it up, press the right button too, and then move the mouse with neither down and no release sent, as if a menu had swallowed it. The island follows the bare pointer, and there was no landfall in two minutes, until the next click. This was injected input, and couldn't be tried with a real mouse and menu.
