# Reviews

## 2027-01-08, at 54d7279

I found one cosmetic bug, and none in the rules or the saves.

### The bug

**On a small phone, "See the dreams ahead" spills out of its cards.**

- Input: open `?sleeper=juno&staging=6` on a touch screen that's 320 px wide, and press "See the dreams ahead".
- Right answer: each card holds its button's words and magnifier, and the sheet doesn't scroll sideways. Both tickets say "It must fit a phone".
- What it did: the score in "Lighthouse 5/10" runs out of its button and its card. Its magnifier ends 37 px past the button, at the sheet's edge, and the sheet gets a sideways scroll bar. The magnifier of "Overcoat 7/10" is partly under the next card.
- The lighthouse's magnifier is 17 px out at a width of 360, 9 px out at 375, and fits at 412. On the card under the stage it's 13 px out at 320. Every score that I saw could still be read.

### What I tried

All of it was on the built site in Chromium, and none on a real phone.

- 54 whole nights, three in each staging, with random hauls, 345 understudies, sorted sheets and reloads. They agreed with a model of my own on every cast, move count, hint, par, best, cited memory, marked dream and highlighted button, and on the button or reason in 7,512 rows.
- Double clicks and taps on Inspect, Close, and the lobby's and morning's buttons, aimed where Send on or the curtain comes up underneath. Enter, held on the curtain and pressed twice on Send on. Back, while asked about starting over.
- Another tab playing on behind an open sheet or question. A save that was cleared and put back, cut short, of another version, or edited in its jam or best. Full storage, and odd addresses.
- A tab with the page from before the stagings. It calls the save damaged and can't save, but destroys nothing, though README.md said that it would.
- Five slips planted together in a scratch copy, with which `stet prove` still passed: a total that leaves out the last change, a star at one over par, "no room" in place of "no moves", every understudy refused, and a haul when the prompter's button gets the focus. The real code has none of them, but README.md shouldn't suggest that they're ruled out by proof.

### For the owner to decide

1. **Should a prop come on for an empty role even if it would get another part?** The ticket says "If nobody has the role, the understudy just comes on". As Otto 1 opens, The Stout Porter is the only empty role and there are three moves, yet no row has "Send on". Even the drum, with 10/10, says "Would be cast as The Night Train". Her Own Name in Nell 1 has none either. That follows SPEC.md's casting, and README.md gives the rule.
2. **Should a tab start saving again once there's room?** Fill the storage, haul in Nell's tab, free the storage, and haul in a second tab for Otto. Nell's tab then saved nothing more, and a win at par there was gone after a reload. Its "couldn't be saved" notice stayed up, which you've said is enough for full storage. With one tab, saving does resume.
3. **Is it all right that two tabs can lose a change without a word?** Hauls that a script timed for the same millisecond lost one of the two, ten times in ten. README.md says so, and a player could hardly do it by hand.
