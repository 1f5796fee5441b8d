# Reviews

## 2027-01-09, at 43efd9e

I played the released site in Chromium, and found two small bugs. Both need a browser that refuses to save. I got that by filling the site's local storage with other keys, and made room by removing them.

### Bugs

**1. If an outing's last verdict isn't saved, it's never tried again, so the journal keeps a wrong result or none.**
- Input: begin a fresh outing, and press "I saw nothing" on two figures. Fill the storage, and give up the third figure too. Make room, press "See your results", and open the journal.
- Right answer: the outing is listed with 0 of 3, and the results don't say that it isn't being kept. README.md says "Each later step tries again, and saves the whole outing if it can", and "Next figure" and "Finish here" both do.
- What it did: the results still say "This browser won't save", and the journal lists 0 of 2. If the storage was full from the start, the outing isn't listed at all. An outing that cleared the last level in this way had a result of 8%, with 18 found of 20, and is listed as "12%, 17 of 19" beside a best of 8%.

**2. When the best can't be saved, a second notice covers "Next figure" and the clearing on a phone.**
- Input: in a window of 390 by 844, with the storage full, find two figures in a fresh outing. Do the same at 844 by 390, and press "Next figure".
- Right answer: "Next figure" stays in view (TICKET.md, rule 5 and case 7), and nothing lies over the clearing while a figure is watched and painted (README.md). The panel already says that the browser won't save.
- What it did: a white box appears, saying "Your changes couldn't be saved on this device". Upright, it hides the label of "Next figure" and most of the button, and most of "Finish here". On its side, it stays through the next walk and the painting, over the right half of the clearing's bottom fifth, where a figure's feet can be. It goes when "Dismiss" is pressed.

### For the owner to decide

- **Should a broken link say that it's broken?** With a full stop after a link, or its last character missing, the friend gets the usual first screen and other figures, which count as a fresh outing. Nothing says so, and two people would compare scores on different figures. README.md gives this as the rule, but a verdict's link can be some 350 characters long, so it's easier to damage than a seed.
- **Should "Finish here" try again to save the best?** Find two figures with the storage full, make room, and finish. The journal saves the result of 100%, and the results say "Your best so far is 100%", but after a reload there's no best. Only bug 2's notice warns of it. Revealing one more figure does save it.
- **Should an outing that wasn't being kept count again?** README.md names this gap, and it's real. While saving fails, another tab's journal gives out the outing's seed, which sets the figures still to come. Once there's room, the outing goes on and counts. A player has to mean to cheat.

### Tried, with no bug found

- Links: a verdict's link to 19 figures, played to the friend's own end and copied again at each verdict; huge, negative and padded seeds; hand-made links with the largest figures, 300 figures or a size that isn't a number; links cut short.
- Copying: by touch in 15 window sizes, with a clipboard that works and one that refuses; and with one that's missing or never answers. Only at 320 by 240 does the link to copy by hand push "Next figure" out of sight.
- Coming back: Back after another tab has carried on, "Carry on" just as the first screen changes its creature, and what lies under "Carry on" for a second click, in 18 window sizes.
- Storage that's blocked altogether, two tabs while nothing saves, the journal's day in far time zones and in locales with other calendars, and undo after "Clear" has disabled itself.

## 2027-01-09, at e9ae9a9

The review above tried links and failed saves, so I looked at drawing, painting and the browser's own settings, on the released site in Chromium. I found two small bugs, and neither changes a score or loses what's saved. The code hasn't changed since that review, so I didn't try its two bugs again.

### Bugs

**1. With a large default font, the clearing shrinks or vanishes in a small window that's wider than it's tall.**
- Input: set the browser's default font size to 32 pixels, which is twice the usual, and begin a figure in a window of 667 by 375. Do the same at 24 pixels. I set it by DevTools' `Page.setFontSizes`.
- Right answer: the clearing is large enough to watch and paint, as it is at 16 pixels (315 by 210), and as it is with either font in a window of 390 by 844. README.md gives windows from 320 by 240 up.
- What it did: at 32 pixels the clearing is 0 by 0, so "Watch…" shows beside nothing and the game can't be played. At 24 it's 145 by 97, which is less than a pixel to a cell, and so it is at 32 in a window of 844 by 390 (148 by 99). In all three, the levels' labels run into each other.

**2. After the browser's graphics restart, the flecks, the paint and the field notes' pictures stay blank.**
- Input: open `?forest=7`, wait for the stag to stop, and paint a stroke. Restart the graphics process, as a driver's reset does. I used DevTools' `Browser.crashGpuProcess`, in a Chromium started with `--use-angle=swiftshader --enable-gpu --ignore-gpu-blocklist`. Do the same on an outing's results.
- Right answer: the flecks, the stroke and the pictures show again once the browser has restored the canvases, which it did within five seconds. README.md says that the player sees the flecks and the paint where they're scored, and that the results have a picture of each attempt.
- What it did: the clearing is plain green, with no flecks and no paint, and nothing says why. "Reveal" then scores the 466 cells that can't be seen. The paint comes back at the next stroke, and the flecks when the next figure walks. On the results, every picture is an empty green box.

### For the owner to decide

- **Should the warning of flicker come before "Enter the forest"?** It's the first screen's last line. At 390 by 664, 360 by 640, 375 by 553 and 844 by 340, the button is in view and the whole warning is below the window's edge. So someone who's sensitive to flicker can begin without seeing it.
- **Should a palm be able to press the panel's buttons during a pen's stroke?** The panel is where a right hand rests. With the pen still down, a broad touch that rested on "Reveal" for 1.5 s and lifted revealed the half-painted figure, and cost a lantern. A tap on "Clear" wiped the painting. README.md promises only that a palm leaves no paint. These were Chromium's own input events, and a real tablet may hold such a touch back.
- **Should the keys work on other keyboards?** With a Russian layout, the E key doesn't choose the eraser, though Ctrl+Z works. Where "]" is typed with Option, as on a German Mac, it doesn't size the brush, though it does with AltGr.
- **Should high contrast be supported?** With forced colors, every bar, the dashes that count finds, and the swatches that explain the verdict's three colors disappear. The numbers stay, and the game can be played.

### Tried, with no bug found

- Blind guesses: free shapes, fitted and then tried on separate parts of 9,000 figures. They found 21% of all figures, and 17% to 32% of one creature, which is within README.md's bounds.
- Painting: touch at pixel ratios from 1.25 to 3 and under a pinch zoom, a stroke that ends off the clearing, two mouse buttons at once, a pen on a disabled button, 60 strokes and undo, and the keys after a click on the slider or the background.
- The walk: with the processor slowed 4 and 10 times, all 60 of the stag's ticks are drawn, and 59 were counted at 25 times. Back in the middle of a walk goes on with it, and doesn't repeat it.
- Layout: the clearing stays put between the walk and the painting in 12 phone and tablet windows played by touch, and in some 2,000 sizes from 320 wide with just the panel swapped. In 21 sizes, I looked for a second click that would clear the journal or end an outing.
- The best: closing the tab at the moment of a reveal, and five kinds of damage to what's saved.
- The largest journal with the processor slowed four times: it loads in 3 s and opens in 7 s.
- About 9,600 random presses, strokes, keys, reloads and resizes, with no panic or error.

No real phone, pen or other browser was tried.
