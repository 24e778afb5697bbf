# Reviews

## 2027-01-09, at 3f4ca6a

I read the claims and the page's code, and drove the site that `stet build` makes in Chromium, with keys, a mouse and emulated touch. Nothing was tried on a real phone or in another browser, and nobody listened to the sound.

These all went as they should:
- In each of the 999 skies, I took the thread at a random tick and flew on with late and stray pulls. The ending, time, scrap, lanterns and seals matched a native build of the rules, given the same pulls from take-off. Each of the 614 landings tied with its own link, and none was saved.
- The reports of the ticket's cases 1 to 5. T twice, as a capital, with Ctrl, Alt or Meta, and in the help. The main mouse button pressed under the right one, and held through a crash.
- Fifteen odd or damaged addresses, storage that's full or blocked, and 999 skies with seals and bests. The longest sky, in real time. The banners on five small screens.

### Bug

**1. On a touch screen, one tap on the sky can throw away a paused watched flight, or take its thread.**
- *Input:* on a 360×640 touch screen, open `?sky=1`, tap "Watch the weaver", and then Pause. Tap the open sky just right of the "Paused" banner, at (237, 97). Do it all again, tapping at (309, 97).
- *Right answer:* the weaver flies on, as she does after a tap lower down, or a mouse click at either spot. Nothing but sky was there to tap. The ticket gives the thread only by its button or T, and says that a flight that's only watched is unchanged.
- *What it did:* the first tap also pressed "Let me try", so the briefing came back, and the place in the flight was lost. The second also pressed "Take the thread", so the flight was the player's. That still shows "Paused", just as before, so the tap seems to have done nothing, and after "Fly on" the weaver no longer pulls.
- It happened with taps of 20, 80, 150 and 300 ms, sent by DevTools' `Input.dispatchTouchEvent`. It also happens at 320×568 and 1024×500, wherever those two buttons stand while the flight is playing.

### For the owner to decide

I saw each of these, and any of them could be as you want it.

1. **A challenge can be won without a single pull.** Open the link to D, watch the weaver, press T after 1,200 ticks, and fly on. The report says "You won!". "Challenge a friend" then sends her three-seal flight, and nothing tells the friend that the thread was taken. README.md has this as an open question.
2. **The gauge says "Garden: glide in" where gliding crashes.** In sky 32, take the thread from the weaver after 2,088 ticks, and do as it says. The carpet is down in the sand at 96% of the way, since she still had birds to pull. Following her until the last obstacle and then gliding crashes in 98 of the 999 skies, of which the first is sky 11.
3. **A double click on "Take the thread" skips the pause.** The second click falls on the sky and resumes, so the carpet is flying before the player is ready. A double tap does the same at 320×568, 360×640 and 1024×500.
4. **A paused watched flight looks just like a taken one.** Both say "Paused" and "Fly on", so T changes nothing in the banner. Without a keyboard, the flight has to be resumed before it can be taken, so an exact spot can't be chosen.
5. **A damaged logbook loses every seal, with no message,** though README.md says that saved seals are never lost. With three seals in sky 1, cut the last two characters from `logbook` in local storage. Skies shows 0 seals, while the briefing still says "Your best: 3 seals". The next landing starts a new logbook, and the old text is kept under `logbook.unread`, which the page never reads. I found no way to cause the damage by playing.

## 2027-01-09, at bcd711a

This is a second review of the same code, which looked where the first didn't. I drove the site that `stet release` makes in Chromium. Touch, screen sizes and high contrast were emulated, and nothing was tried on a real phone or in another browser. I didn't retry the first review's findings.

These all went as they should:
- **Pulling.** Letting go outside the window or over the toolbar, a pen, two fingers, a long press, Tab with a key held, and turning the screen in mid-pull. No pull stuck.
- **Dialogs.** Where the focus goes after each way of closing the report. Clicks and taps outside Skies and the help, over the buttons behind them. The list of 34, 144 and 993 wild skies, by wheel and by Tab. "Next sky" from sky 999. The scrap of a whole 64-row carpet.
- **Saving and links.** Leaving in mid-flight and coming Back, after another tab had kept a better landing. "Challenge a friend" over plain HTTP, and with copying refused, which shows "Copy this link".
- **Sound.** A ghost adds no notes, and sound starts after taking off by a touch on the sky. Nobody listened.
- **Load.** The longest sky keeps time with the processor slowed six times and 999 bests kept. Flying it 31 times leaves the heap at about 6 MB.
- **Rules.** A model of the flying, written apart in Python, lands the weaver's pulls in all 999 skies.

I also measured the briefing, the watched flight's banner, the gauges and the report at 32 screen sizes, which led to bugs 1 and 2.

### Bugs

All three are in how the page is shown. None changes a flight or loses anything that's saved.

**1. On a screen that's both narrow and short, the gauges and the report run off its edge.**
- *Input:* on a 320×454 touch screen, which is about what a 320×568 phone has left inside its browser's bars, open `?sky=1`. Tap "Take off", and wait for the crash.
- *Right answer:* the page fits across, and the report opens in sight, as they do at 320×568. The spec has the gliding depend on the carpet that's left, and the report is how a flight is judged.
- *What it did:* the page is 439 pixels wide. "Carpet left" and "Glide" are off the screen throughout, and so is the right of the pattern strip. The report opens 72 pixels in from the left, with its right side and the top of its headline cut off. After a landing, "Next sky" is cut off too. In sky 5, part of the gold button is off the screen.
- The page is also too wide at 360×400, 360×480, 375×480 and 412×420, and in a 400×460 window with a mouse. At 360×481 everything fits.

**2. At 568×320, the whole sky jumps in size during a flight.**
- *Input:* on a 568×320 touch screen, which is one of the five that the tests cover, open `?sky=4` and tap "Watch the weaver". Look at the sky from 6.7 to 7.2 seconds, as she burns plain wool.
- *Right answer:* the picture keeps its size, since the window hasn't changed, and the player times each pull by it. It does at the other four sizes.
- *What it did:* the sky's height went from 148 pixels to 160 and back, twice in half a second, so the whole scene flickered by 8%. It changes size 13 times in that flight, whether it's watched or flown by hand, 11 times in sky 5 and 7 in sky 42. The gold button also slides sideways, by up to 35 pixels in sky 5. The counts may differ with a device's fonts.

**3. In high contrast, Skies shows the seals that are missing, and hides those that were earned.**
- *Input:* turn on forced colors, as Windows' contrast themes do (in DevTools, emulate `forced-colors: active`). Land sky 1 with three seals, and open Skies.
- *Right answer:* sky 1 shows three seals, since Skies is where each sky's seals are given.
- *What it did:* sky 1 has no marks at all, while each sky that was never landed has three dashed rings. A sky with one seal has two rings, and a wild sky with three has an empty "Seals" cell. It's so in both the light and the dark theme. The total is right.

### For the owner to decide

1. **A squall that brings the carpet down just past its edge gets advice about birds.** In sky 6, glide and pull by turns for 160, 40, 12, 40, 296 and 40 ticks, and then let go. The shelter runs out, and the rain drives the carpet into the sand 12 spans beyond the squall. The report says "Birds take a moment to lift, so pull them in good time", but the next birds are eight rows away. Two rows of knots were on the thread, and pulling them gets it through. Every crash on open sand with carpet left gets those words, whatever is on the thread.
2. **If the browser is killed just after a landing, the landing is lost,** though the report said "New best". Its seals and best were gone when I killed Chromium 2 or 4 seconds after touching down, and were kept at 8 seconds. `stet doc storage -v` warns that this can undo a minute of saves. README.md says only that saved seals are never lost.
3. **After a click on Mute at the briefing, Space unmutes, and doesn't take off,** though the briefing says "Hold Space". That's how a focused button works, but closing Skies or the help does hand Space back to "Take off".
