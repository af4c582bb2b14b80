# Reviews

## 2027-01-08, of 9cc3087

One small bug was found. No swarm, stop, comparison or typed number came out wrong.

### What was tried

All of it was on the built page, in Chromium.
- About 90 odd texts in "How many?", with and without fractions, and links that were bad, doubled or in words.
- Captions at the edges of their wording, up to 1 quadrillion, and the whole tour in real time.
- Over 5,000 random presses, dives, taps, drags, pinches, scrolls and resizes in eight windows, most of them in flight. There was no error, and no leap of over a thousandfold. After "Show all", the labels added up to the swarm in all of some 500 checks but one. That one was on a busy machine, right after a scroll, and didn't come back when the same steps were replayed.
- Removing and Undo, double clicks, full storage, a bad saved list, a list that changed while the page was away, 1,000 quantities, and long names in small windows.

### Bug: adding a number that's already listed takes Undo away

- **Input:** from the starting list, add 412 "marbles in Sam's jar", and press "Remove 412". Then type 365 in "How many?", leave "Of what?" empty, and add it.
- **Right answer:** "Removed 412." and Undo are still there, and the saved list is as it was. 365 is already listed, and README.md says that "adding a quantity that's already listed" leaves the offer alone, since it doesn't change the saved list.
- **What happened:** every row reads just as before, but the offer is gone, so 412 and its name can't be brought back. The saved list has gained `{"count":365,"what":""}`, which shows nowhere. Adding "1 billion" in the same way does keep the offer.

### For the owner to decide

1. **Should a pasted number with a no-break space be read?** `8.2 billion` with U+00A0 for its space, or `1 000 000` with U+202F, gets "That doesn't look like a number. Try 1,250 or 2.5 million." Web pages often write numbers that way, and the text looks just like one that's taken.
2. **Should the page say when it has reset the list?** With one bad saved entry, it shows the starting list and gives no notice. The old text is kept, as README.md says, but a parent can't get at it. The page itself was never seen to save a bad entry.
3. **Where should the camera go when the blue that it flew in to is removed?** Go to 1 billion, press "Compare with 365" and "365 glowing blue", and remove 365. The camera stays, every shrimp in view glows, and the blue label "1 million" is above the top of the window. README.md's "Changing the list leaves the camera there, unless its own stop goes" can be read either way. It also leaves out that adding a quantity flies to that quantity.
4. **Should more everyday fractions be read?** `half-a-million`, `quarter million` and `two million and a half` are refused, as the ticket says. A parent may well type them.
