# Reviews

## 2027-01-09, of 8f6c8bf

I tried the built page in Chromium. Some 15,000 random presses (cards, spots, Hint, Peek, tickets,
changes, Undo and new comics, in both editions) were compared with a separate model of README's
rules. Apart from bug 1, every chain, leftover, hint, list of changes, ending and save agreed, and
no hint took over 0.3 seconds. I also tried odd and cut links, two unreadable saves in a row, the
browser's Back after another tab had gone on, a change and Undo with the film on, dark mode,
printing to PDF, six screens at 31 widths, and double clicks on the buttons that rub out a comic.

A code such as `v2.monday.goat1` below is a comic: its night, and each page's prop and spot.

### Bugs

1. **With Peek on, rereading an earlier page puts false results in the row of pages.**
   - Input: start a new Monday comic. Put the goat on spot 1, let him stumble and turn the page. On
     page 2, press Peek and put the parrot on spot 10. Now press page 1 in the row along the top.
   - Right answer: the row still has page 1 as "Saved by 2", and page 2 as "Tea for Nine". README
     has the row show a preview only "while you change a page", and she's only reading one.
   - What it did: every ticket is stamped "Preview". Page 1's says "In the net", above a page that
     says "Saved by the background!". Page 2 becomes "A Sitting Duck", with the wrong stumble and 2
     props in place of 3. That screen has no Peek button to turn it off. "Try another detail" puts
     the row right, and "Keep it as it was" makes it wrong again. The save isn't harmed.
2. **On the last page, Hint tells her to plan for a later one.** This is a small one.
   - Input: play `v2.wednesday.mouse8.balloon3.parrot7.ball5.unicycle10`, and press Hint on page 6.
     Or finish `v2.monday.mouse2.ball7.elephant1.goat9.parrot10.unicycle7`, open page 6, and press
     "Try another detail" and Hint.
   - Right answer: it says that nothing can save him, and gives no advice about later, since the
     story ends on page 6.
   - What it did: "Nothing can save him this time. Plant something for later!"

### For the owner to decide

README allows each of these, but a reader could be hurt by them.

- **Going back as Hint says can cost a rescue, if she picks the spot herself.** After
  `v2.monday.barrel8.jack2`, Hint says "try the elephant on page 1". She goes back and tries spot 9,
  and Hint says "the elephant on spot 9 will save him!", with no warning. Then "Page 2 now lands him
  in the net." The way out was spot 5. Undo brings the rescue back, until a reload.
- **A link that loses its last 0 shows another ending, with no warning.**
  `?comic=v2.tuesday.cat1.ball7.drum6.unicycle8.goat9.jack10` ends with "A Star Is Born", and without
  the 0 it ends with "A Lucky Drop".
- **A save that can't be read is kept, but a child can't get it back.** After `v3.monday.goat1` or
  `v2.friday.mo`, the page warns her and begins a Monday comic. The old text is then only in the
  browser's storage.

## 2027-01-09, of 6d94554

The review above covered the rules, the links and the widths, so I looked at what's on the screen
and at other ways of using it, in the built page in Chromium. I watched the film at 17 screen sizes,
most with touch, and read the pictures of two whole comics. I also tried the keyboard alone, a held
Enter, real drags, double clicks on the buttons that change the screen, a tab that slept while
another went on, blocked storage, a link copied from a site in a folder, high contrast, large text,
a slow processor, A4 paper, 150 replays and a reset of the graphics. Nothing lost a save. The two
bugs above are still open, and I didn't try them again.

### Bugs

1. **On a phone that's on its side, the film plays with all the props out of sight.**
   - Input: on a screen of 844 by 390, start a new Thursday comic, put the unicycle on spot 5, and
     press "Let him stumble!"
   - Right answer: she sees the elephant, the unicycle and the jack-in-the-box set each other off.
     SPEC.md has the reader "see them chained into the accident".
   - What it did: the page scrolls itself to the top of the tent. The caption says "The elephant’s
     spout bounces on the unicycle", over a picture of just the clown and the crowd. The box with
     "Skip to the end" begins 310 pixels down, the props at about 360, and the floor is off the
     screen. She can scroll down by hand as it plays, but "Watch again" hides them again. The props
     are also hidden at 568 by 320, 740 by 300, 915 by 412 and 932 by 430, and only their tips show
     at 667 by 375. Upright phones are fine.
2. **If the browser resets its graphics, every picture on a drawn page goes blank and stays so.**
   - Input: with GPU drawing on, play `v2.monday.goat1` and open page 1. Then restart Chromium's GPU
     process, as a fault in a graphics driver would. I used DevTools' `Browser.crashGpuProcess`, on
     a software GPU.
   - Right answer: the pictures come back once the browser has restored the canvases, which it did.
   - What it did: the speech bubbles stand on empty white panels, and the cards and the row of pages
     have no pictures, with no word of why. Turning the page gives a new panel and new cards, but
     the row's pictures are still missing. The save isn't harmed.
3. **A film's sounds go on over a friend's comic.** This is a small one.
   - Input: with no comic saved, open
     `?comic=v2.monday.mouse2.ball7.elephant1.goat9.parrot10.unicycle7` and press "Make your own".
     Put the goat on spot 1, let him stumble, and press the browser's Back at once.
   - Right answer: the sound stops, as it does when she leaves a film for another page.
   - What it did: the friend's comic comes back, and the other 12 tones of the unseen film play over
     it. That screen has no Mute or Skip.

### For the owner to decide

- **A page's last picture can show a prop doing what its card rules out.** README allows it, but the
  ticket says that a prop does just what its card says "in every link that's drawn". On page 4 of
  `v2.monday.goat1.ball7.jack3.unicycle9`, arrow 4 has the jack-in-the-box bouncing 7 spots, beside
  a card that says "Reach 4", and arrow 5 runs backward. A child who learns from it will plan
  wrongly. It's rare: 2 of 360 pages, played from random details with Hint's help, had such an arrow.
