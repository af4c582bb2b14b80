# Reviews

## 2027-01-08, of 9cc3087

One small bug was found. No swarm, stop, comparison or typed number came out wrong.

### What was tried

All of it was on the built page, in Chromium.
- About 90 odd texts in "How many?", with and without fractions, and links that were bad, doubled or in words.
- Captions at the edges of their wording, up to 1 quadrillion, and the whole tour in real time.
- Over 5,000 random presses, dives, taps, drags, pinches, scrolls and resizes in eight windows, most of them in flight. There was no error, and no leap of over a thousandfold. After "Show all", the labels added up to the swarm in all of some 500 checks but one. That one was on a busy machine, right after a scroll, and didn't come back when the same steps were replayed.
- Removing and Undo, double clicks, full storage, a bad saved list, a list that changed while the page was away, 1,000 quantities, and long names in small windows.

### Bug: adding a number that's already listed takes Undo away

- **Input:** from the starting list, add 412 "marbles in Sam's jar", and press "Remove 412". Then type 365 in "How many?", leave "Of what?" empty, and add it.
- **Right answer:** "Removed 412." and Undo are still there, and the saved list is as it was. 365 is already listed, and README.md says that "adding a quantity that's already listed" leaves the offer alone, since it doesn't change the saved list.
- **What happened:** every row reads just as before, but the offer is gone, so 412 and its name can't be brought back. The saved list has gained `{"count":365,"what":""}`, which shows nowhere. Adding "1 billion" in the same way does keep the offer.

### For the owner to decide

1. **Should a pasted number with a no-break space be read?** `8.2 billion` with U+00A0 for its space, or `1 000 000` with U+202F, gets "That doesn't look like a number. Try 1,250 or 2.5 million." Web pages often write numbers that way, and the text looks just like one that's taken.
2. **Should the page say when it has reset the list?** With one bad saved entry, it shows the starting list and gives no notice. The old text is kept, as README.md says, but a parent can't get at it. The page itself was never seen to save a bad entry.
3. **Where should the camera go when the blue that it flew in to is removed?** Go to 1 billion, press "Compare with 365" and "365 glowing blue", and remove 365. The camera stays, every shrimp in view glows, and the blue label "1 million" is above the top of the window. README.md's "Changing the list leaves the camera there, unless its own stop goes" can be read either way. It also leaves out that adding a quantity flies to that quantity.
4. **Should more everyday fractions be read?** `half-a-million`, `quarter million` and `two million and a half` are refused, as the ticket says. A parent may well type them.

## 2027-01-08, of 145dbaf

This second review looked where the one above didn't. One small bug was found, in the labels. No count, tap or saved list came out wrong. The code hasn't changed, so the bug and the questions above still stand.

### What was tried

All of it was on the built page, in Chromium.
- Touches on every shrimp of five swarms of up to 365, on a phone, one of them with the page scrolled. Each went to its own shrimp, and so did clicks on the number labels in close-ups up to 1 quadrillion.
- 28 swarms of up to 999,999,999,999,999, in each of 20 windows from 280 to 1,920 pixels wide. The labels always added up, and none was off the screen or under a button. Also dense screens, very short windows and large text.
- Two live tabs that added, removed, undid and dived at the same stop. Storage that was cleared, denied, or full and then freed.
- Names with a NUL, half an emoji, markup or right-to-left text, before and after a reload. Held keys, and 260 quick presses of "Next shrimp", which the address kept up with.
- Nudging a framed swarm, and scrolling in the middle of a flight.

### Bug: after a small move sideways, labels hide shrimp in a swarm that's all in view

- **Input:** in a 1280x800 window, with the starting list, go to 365. Drag the sea 80 pixels to the right, or give it the focus and press the left arrow once.
- **Right answer:** no label is on a shrimp. All 365 are still in plain view, at least 70 pixels from the window's edge, and README.md says that a swarm of up to 500 "has its labels in open water while all of it is in view".
- **What happened:** each of the three "100" labels jumps onto its group's bottom row, and covers one or two shrimp, so a child can't count a hundred there. A drag of 40 pixels is fine, and "Show all" puts it right.
- **The blue does it too:** go to 86,400, press "365 glowing blue", and make the same move. All of the blue is still in view at the same size, so README.md says that "365" is the only label, and that none of the blue is hidden. Instead the groups' labels come back, and four that say "100" lie on blue shrimp. One of those is under the last 65, so the blue seems to be four hundreds.

### For the owner to decide

1. **Should steering in flight be able to leave the sea empty?** Go to 3 trillion, choose the stop for 1, and a second later scroll in one notch. The camera stops at the scale of trillions while the swarm goes on shrinking. It ends with "One shrimp rises through dark water" under a sea with no shrimp, label or marker to be seen. Stopping the camera is deliberate, and "Show all" flies on, but nothing says so. Even a scroll of one pixel stops a flight, which may be why "Show all" once seemed to fail in the review above.
2. **Should a phone with large text be supported?** At 360x740, with the browser's text at 24 pixels, the zoom buttons cover part of the hint, and "Previous stop" and "Next stop" hang off the sides. Both arrows can still be seen.
