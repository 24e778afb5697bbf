# Reviews

## 2027-01-09, at 3f4ca6a

I read the claims and the page's code, and drove the site that `stet build` makes in Chromium, with keys, a mouse and emulated touch. Nothing was tried on a real phone or in another browser, and nobody listened to the sound.

These all went as they should:
- In each of the 999 skies, I took the thread at a random tick and flew on with late and stray pulls. The ending, time, scrap, lanterns and seals matched a native build of the rules, given the same pulls from take-off. Each of the 614 landings tied with its own link, and none was saved.
- The reports of the ticket's cases 1 to 5. T twice, as a capital, with Ctrl, Alt or Meta, and in the help. The main mouse button pressed under the right one, and held through a crash.
- Fifteen odd or damaged addresses, storage that's full or blocked, and 999 skies with seals and bests. The longest sky, in real time. The banners on five small screens.

### Bug

**1. On a touch screen, one tap on the sky can throw away a paused watched flight, or take its thread.**
- *Input:* on a 360×640 touch screen, open `?sky=1`, tap "Watch the weaver", and then Pause. Tap the open sky just right of the "Paused" banner, at (237, 97). Do it all again, tapping at (309, 97).
- *Right answer:* the weaver flies on, as she does after a tap lower down, or a mouse click at either spot. Nothing but sky was there to tap. The ticket gives the thread only by its button or T, and says that a flight that's only watched is unchanged.
- *What it did:* the first tap also pressed "Let me try", so the briefing came back, and the place in the flight was lost. The second also pressed "Take the thread", so the flight was the player's. That still shows "Paused", just as before, so the tap seems to have done nothing, and after "Fly on" the weaver no longer pulls.
- It happened with taps of 20, 80, 150 and 300 ms, sent by DevTools' `Input.dispatchTouchEvent`. It also happens at 320×568 and 1024×500, wherever those two buttons stand while the flight is playing.

### For the owner to decide

I saw each of these, and any of them could be as you want it.

1. **A challenge can be won without a single pull.** Open the link to D, watch the weaver, press T after 1,200 ticks, and fly on. The report says "You won!". "Challenge a friend" then sends her three-seal flight, and nothing tells the friend that the thread was taken. README.md has this as an open question.
2. **The gauge says "Garden: glide in" where gliding crashes.** In sky 32, take the thread from the weaver after 2,088 ticks, and do as it says. The carpet is down in the sand at 96% of the way, since she still had birds to pull. Following her until the last obstacle and then gliding crashes in 98 of the 999 skies, of which the first is sky 11.
3. **A double click on "Take the thread" skips the pause.** The second click falls on the sky and resumes, so the carpet is flying before the player is ready. A double tap does the same at 320×568, 360×640 and 1024×500.
4. **A paused watched flight looks just like a taken one.** Both say "Paused" and "Fly on", so T changes nothing in the banner. Without a keyboard, the flight has to be resumed before it can be taken, so an exact spot can't be chosen.
5. **A damaged logbook loses every seal, with no message,** though README.md says that saved seals are never lost. With three seals in sky 1, cut the last two characters from `logbook` in local storage. Skies shows 0 seals, while the briefing still says "Your best: 3 seals". The next landing starts a new logbook, and the old text is kept under `logbook.unread`, which the page never reads. I found no way to cause the damage by playing.
