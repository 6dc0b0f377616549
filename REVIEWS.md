# Reviews

## 2027-01-08, at 54d7279

I found one cosmetic bug, and none in the rules or the saves.

### The bug

**On a small phone, "See the dreams ahead" spills out of its cards.**

- Input: open `?sleeper=juno&staging=6` on a touch screen that's 320 px wide, and press "See the dreams ahead".
- Right answer: each card holds its button's words and magnifier, and the sheet doesn't scroll sideways. Both tickets say "It must fit a phone".
- What it did: the score in "Lighthouse 5/10" runs out of its button and its card. Its magnifier ends 37 px past the button, at the sheet's edge, and the sheet gets a sideways scroll bar. The magnifier of "Overcoat 7/10" is partly under the next card.
- The lighthouse's magnifier is 17 px out at a width of 360, 9 px out at 375, and fits at 412. On the card under the stage it's 13 px out at 320. Every score that I saw could still be read.

### What I tried

All of it was on the built site in Chromium, and none on a real phone.

- 54 whole nights, three in each staging, with random hauls, 345 understudies, sorted sheets and reloads. They agreed with a model of my own on every cast, move count, hint, par, best, cited memory, marked dream and highlighted button, and on the button or reason in 7,512 rows.
- Double clicks and taps on Inspect, Close, and the lobby's and morning's buttons, aimed where Send on or the curtain comes up underneath. Enter, held on the curtain and pressed twice on Send on. Back, while asked about starting over.
- Another tab playing on behind an open sheet or question. A save that was cleared and put back, cut short, of another version, or edited in its jam or best. Full storage, and odd addresses.
- A tab with the page from before the stagings. It calls the save damaged and can't save, but destroys nothing, though README.md said that it would.
- Five slips planted together in a scratch copy, with which `stet prove` still passed: a total that leaves out the last change, a star at one over par, "no room" in place of "no moves", every understudy refused, and a haul when the prompter's button gets the focus. The real code has none of them, but README.md shouldn't suggest that they're ruled out by proof.

### For the owner to decide

1. **Should a prop come on for an empty role even if it would get another part?** The ticket says "If nobody has the role, the understudy just comes on". As Otto 1 opens, The Stout Porter is the only empty role and there are three moves, yet no row has "Send on". Even the drum, with 10/10, says "Would be cast as The Night Train". Her Own Name in Nell 1 has none either. That follows SPEC.md's casting, and README.md gives the rule.
2. **Should a tab start saving again once there's room?** Fill the storage, haul in Nell's tab, free the storage, and haul in a second tab for Otto. Nell's tab then saved nothing more, and a win at par there was gone after a reload. Its "couldn't be saved" notice stayed up, which you've said is enough for full storage. With one tab, saving does resume.
3. **Is it all right that two tabs can lose a change without a word?** Hauls that a script timed for the same millisecond lost one of the two, ten times in ten. README.md says so, and a player could hardly do it by hand.

## 2027-01-08, second review, at 908403d

I found two cosmetic bugs, both on phones, and none in the rules or the saves. The code hasn't changed since the review above, so its bug and its questions still stand.

### The bugs

**1. On a phone that's on its side, a dream opens with its cast behind the cues.**

- Input: open `?sleeper=nell` on a touch screen of 844 × 390, haul the wardrobe off, and raise the curtain.
- Right answer: the teapot is seen playing The Boss. That's the picture that SPEC.md is about, the page itself scrolls to show the dream, and both tickets say "It must fit a phone".
- What it did: the bar with "Quiet, please" covers the stage's floor, and the teapot from the eyes down. Just its hat and lid show, under an empty backdrop. The teapot spans 286 to 365 px from the top, and the bar starts at 321. It's much the same at 740 × 360, and at 667 × 375 only the teapot's foot is hidden. Scrolling down uncovers it.

**2. The names on Juno's comfort shelf run together.**

- Input: open `?sleeper=juno` on a touch screen of 320 × 568 or 740 × 360, and scroll to the shelves.
- Right answer: three names with space between them, as in Nell's and Otto's heads. It must fit a phone.
- What it did: it reads "SuitcaseLighthouseRowboat", with the names overlapping by up to 2 px. They're apart at widths of 360, 667 and 844. With the browser's font size at 24 px and a width of 390, they overlap by whole letters, as do Overcoat and Wardrobe, and the page scrolls sideways. This was with Linux's fonts, and a phone's may differ.

### What I tried

All of it was on the released site in Chromium, and none on a real phone or with a screen reader. I didn't repeat the last review's comparison with a model.

- 317 edits to a save that had three nights, a morning and a best. Each part was in turn removed, made null, or given a repeated item or an odd value. None broke the page or cost more than the part that it touched, and the player was told whenever something couldn't be read.
- A whole night with the browser's storage blocked, which plays and says that it can't save. Coming back to a tab from the browser's back-forward cache after another had played on. Back, with each sheet open.
- Double clicks and taps that might haul a prop on the next screen: on Begin, Cancel, Start over, the curtain at the foot of the page, Play this night again and On to staging 2, at nine window sizes. Double taps on the storage notice's Dismiss, which is right over the curtain's button. None did a second thing.
- A whole night by keyboard, high contrast, large text, phones on their sides, tablets, and how far the shelves shift after a haul (22 px at most, in nine stagings).
- A night for each sleeper by the prompter's advice, looking at all twelve dreams and the three breakthroughs as they're drawn.
- The prompter and the curtain through all 18 stagings, with the processor slowed six times. The slowest press took 1.1 s, and all the others 0.6 s or less.

### For the owner to decide

1. **May the "couldn't be saved" notice cover the cues on a phone?** Block or fill the storage, and haul a prop at 390 × 664. The notice hides the moves that are left and the curtain's button, until it's dismissed or the page is scrolled to its end. Once dismissed, it doesn't come back for later hauls, though they aren't saved either. The game's own toasts were moved to the top to keep clear of the cues.
2. **Should "Play this night again" go back to the top?** At 390 × 664 the new night opens as far down as the morning was scrolled, with the sleeper's needs and the dream's title out of sight.
3. **Will the game ever be served from a folder?** The released page asks for its script at `/assets/`, so under `/games/night/` the game didn't load. README.md doesn't say that it needs the top of a site.
