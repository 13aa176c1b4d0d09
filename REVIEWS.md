# Reviews

## 2027-01-08, of 6fcd7d9 (after Hurry)

One bug was found, in the layout. None was found in the voyage, the tour or what's saved.

### What was tried

The built page, in headless Chromium with the DejaVu Serif font:
- Hurry's case 1 by a real clock, and Hurry with a held Enter, Caps Lock, a second finger, the dialogs and the finale.
- Keys and a held Escape in both dialogs, an island let go outside the picture or under the Programme, and hand-made gestures at 12, 30 and 60 frames a second.
- A storage that's really full, one that's blocked, a killed browser, two tabs that both land the sixth pennant, and a fresh start at the beach.
- Every third width from 320 to 1400 with three of the longer bookings, short windows, dark mode, forced colors and larger type.
- 1,000 random steps, with windows down to 30 pixels wide. Nothing panicked, Hurry was unavailable just at the beach, and a landfall always followed.

The rules alone, on 12 shapes of screen:
- Each button's glove, every 20 seconds over 12 crossings. None brought about another kind's act.
- 600 voyages of steady stirring from one spot. The answer was never more than 4.1 degrees off.

### The bug

**With larger type set in the browser, the words under the picture overprint and are cut off.**
- Input: set Chromium's font size to "Very large" (24 pixels), and open the page at 1280 by 800 with nothing saved.
- Right answer: the booking and the navigator's line can be read whole. README.md says that each booking is whole in a strip under the picture, and Hurry's case 6 asks for both at this size. README.md tests that with one font, but this is an ordinary setting, for those who most need legible words.
- What it did: "The navigator feels for the island's echo." is a column one or two words wide. It's printed over "Mount Matinee", its first word is behind the picture, and its end and the meter are below the window. At Plunge Point, 8 seconds after pressing 1, 2, 3 and 4, the booking's second line is overprinted too, and "Performance spoiled by" has its reason hidden behind the buttons.
- At "Large" (20 pixels), the words can still be read at this size, but the meter is cut off and the page scrolls. The booking overflows its strip at 320 by 568 and 568 by 320.

### For the owner to decide

README.md names each of these, so none is counted as a bug.

1. **Should Hurry change the gesture of a hand that's already down?** At Good Dog Atoll, stir circles with the mouse, about one a second: the dogs spin, and the booking stays open. Do the same, but press H just after the button goes down: no dog spins, a pig goes overboard, and the performance is spoiled. A scribble turns into a roll too. The ticket says that Hurry never changes what happens.
2. **Should a hurried bill be long enough to read?** Press 1, 2, 3, 4 and then H at 1 second. Twelve bills in a row, One Calm Arm among them, were each up for about 0.4 seconds. An earlier ticket asked that every accident be billed "for long enough to read".
3. **Should the Roll button always move a pig?** README.md's "very wide screen" includes a phone on its side. At 844 by 344, press Left 10 times and Up 5 times at 1 second, and 2 at 83 seconds, as the second crossing begins. The glove works, and no act follows. With the island left alone, that was 3 of 52 presses on such a screen. The player can't choose where the glove stirs.
4. **Should the page say when a pennant wasn't saved?** With the storage full, tap at 1 second and land. The pennant flies as usual, with no warning. It isn't saved once there's room again, so a reload loses it.
5. **Should "Start afresh" in a storm leave the list empty?** Press 1, 2, 3 and 4 at 1 second, and start afresh at 8. The count is 0, and then 9 of 13 a quarter of a second after the Programme closes, with no new mischief.

### What's called proved

These six slips were made together in a copy, and all 147 claims still proved. The tests weren't run on it. README.md now says which parts are only tested.
- The frame loop plays an extra tick outside any beat, which the tour never hears of.
- The page raises a roll at each tick while Hurry is on, or while it's bound for Big Top.
- The tour is always told that no pennant is held.
- With the storage full, finding one act marks every act and pennant for the visit.
- Hush Rock and Plunge Point swap places in the tour.
- A passenger who's overboard counts as in the water for one tick only.
