# Reviews

## 2027-01-09, at 43efd9e

I played the released site in Chromium, and found two small bugs. Both need a browser that refuses to save. I got that by filling the site's local storage with other keys, and made room by removing them.

### Bugs

**1. If an outing's last verdict isn't saved, it's never tried again, so the journal keeps a wrong result or none.**
- Input: begin a fresh outing, and press "I saw nothing" on two figures. Fill the storage, and give up the third figure too. Make room, press "See your results", and open the journal.
- Right answer: the outing is listed with 0 of 3, and the results don't say that it isn't being kept. README.md says "Each later step tries again, and saves the whole outing if it can", and "Next figure" and "Finish here" both do.
- What it did: the results still say "This browser won't save", and the journal lists 0 of 2. If the storage was full from the start, the outing isn't listed at all. An outing that cleared the last level in this way had a result of 8%, with 18 found of 20, and is listed as "12%, 17 of 19" beside a best of 8%.

**2. When the best can't be saved, a second notice covers "Next figure" and the clearing on a phone.**
- Input: in a window of 390 by 844, with the storage full, find two figures in a fresh outing. Do the same at 844 by 390, and press "Next figure".
- Right answer: "Next figure" stays in view (TICKET.md, rule 5 and case 7), and nothing lies over the clearing while a figure is watched and painted (README.md). The panel already says that the browser won't save.
- What it did: a white box appears, saying "Your changes couldn't be saved on this device". Upright, it hides the label of "Next figure" and most of the button, and most of "Finish here". On its side, it stays through the next walk and the painting, over the right half of the clearing's bottom fifth, where a figure's feet can be. It goes when "Dismiss" is pressed.

### For the owner to decide

- **Should a broken link say that it's broken?** With a full stop after a link, or its last character missing, the friend gets the usual first screen and other figures, which count as a fresh outing. Nothing says so, and two people would compare scores on different figures. README.md gives this as the rule, but a verdict's link can be some 350 characters long, so it's easier to damage than a seed.
- **Should "Finish here" try again to save the best?** Find two figures with the storage full, make room, and finish. The journal saves the result of 100%, and the results say "Your best so far is 100%", but after a reload there's no best. Only bug 2's notice warns of it. Revealing one more figure does save it.
- **Should an outing that wasn't being kept count again?** README.md names this gap, and it's real. While saving fails, another tab's journal gives out the outing's seed, which sets the figures still to come. Once there's room, the outing goes on and counts. A player has to mean to cheat.

### Tried, with no bug found

- Links: a verdict's link to 19 figures, played to the friend's own end and copied again at each verdict; huge, negative and padded seeds; hand-made links with the largest figures, 300 figures or a size that isn't a number; links cut short.
- Copying: by touch in 15 window sizes, with a clipboard that works and one that refuses; and with one that's missing or never answers. Only at 320 by 240 does the link to copy by hand push "Next figure" out of sight.
- Coming back: Back after another tab has carried on, "Carry on" just as the first screen changes its creature, and what lies under "Carry on" for a second click, in 18 window sizes.
- Storage that's blocked altogether, two tabs while nothing saves, the journal's day in far time zones and in locales with other calendars, and undo after "Clear" has disabled itself.
