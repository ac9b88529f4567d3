# Saved by the Background

This is a comic that young readers make by planning accidents. Mr. Watts, a clown, only came to
change a light bulb, and keeps being mistaken for a wire walker. Before each of his six stumbles,
you add one harmless prop to the earlier panel. The page looks for a chain of pushes, frights and
bounces that knocks him back onto the wire, plays it as a film, and draws a panel for each link.

It's a web page written in Stet, and drawn on 2D canvases.

## Run it and make a comic

Run `stet run --watch`, which needs Node 22.15 or later, and open <http://127.0.0.1:8080>.

1. Your first visit opens Monday's show, with a cat on spot 4 and a drum on spot 6. If you've been
   before, press **New comic** and then **Monday**.
2. Press the **Goat** card and then spot **1**, or drag the one to the other.
3. Press **Let him stumble!** The film plays, and the captions under it say:

   > The dust up here tickles his nose.
   >
   > The noise frightens the goat, which charges.
   >
   > The goat pushes the cat, which leaps.
   >
   > The cat bounces him back onto the wire!

4. Press **Turn the page**. The goat is now on spot 3 and the cat on spot 5, and the next rescue
   takes three props. If you get stuck, press **Hint**.

Your comic is kept in the browser, and a finished one can be printed or sent as a link. This link
opens one that begins with that goat, and ends with "A Star Is Born":

<http://127.0.0.1:8080/?comic=v2.monday.goat1.ball7.elephant3.balloon1.mouse5.mop1>

## The rules

A *detail* is the prop that you add to a page, together with its spot.

### Props and chains

- A card says what sets its prop off, what it gives, how many spots that reaches on either side, and
  whether the prop moves.
- A chain uses only props that the earlier panel shows, and each link follows from their cards. Each
  prop takes one turn, and sets off one thing.
- A push stops at the first prop in its way. Frights and bounces pass over things.
- A prop that moves stops on the free spot nearest to what it set off. Of two that are as near, it
  takes the one nearer to where it began. The last prop heads for the spot where he falls if its
  bounce reaches there, even in a miss, and otherwise stays put.
- The first page begins with the night's clutter, and each later one with the last one's leftovers.
  Nothing vanishes or shares a spot, and there's always room for one more detail.

### Rescues and falls

- A rescue ends with a bounce that reaches the spot where he falls. The first takes at least two
  props, and each one after takes one more. It needn't use the new prop.
- The same chain never saves him twice. Two chains are the same if they have the same props in the
  same order, wherever those stand.
- Of several rescues, the longest is drawn.
- With no rescue, he lands in the net, and the story takes that branch. The nearest miss plays out,
  moves its props and is given its reason. That's the longest chain that fails only because it has
  saved him before. If there's none, it's the longest whose bounce gets to him with too few props,
  unless one that doesn't get to him is at least two props longer. Failing that, it's the longest
  of all.
- Of two rescues or misses that are as good, the one drawn is the one whose prop stands further left
  in the earlier panel, at the first link where they differ.
- There are five nights, eleven scenes and four endings. After six pages, he's a star if he was
  saved on all of them, and the net tester if on none. Otherwise the last page decides the ending.

### Planning

- The row along the top shows how each drawn page went, and the disasters to come as they'll be if
  he's saved each time. While the film of the newest page or of a changed one plays, it shows only
  disasters from that page on.
- Arrows show what could set off what as the ring stands, and **Peek** shows the true chain and its
  leftovers. So a chain can use a push that had no arrow, once the prop in its way has gone.
- A page that you're only reading shows nothing of your draft, and "In the ring" describes only a
  prop that's in that ring.

### Changing a page

- Every drawn page of your own comic has **Try another detail**, even after the ending and in "Read
  your whole comic". It opens the page for planning, with its detail in place. You can pick a prop
  that only later pages use, and Peek makes the row show the comic as it would be, marked "Preview".
- Nothing is saved before **Let him stumble!** The draft is dropped by **Keep it as it was**, by
  opening another page, by a reload, and by another tab's change to the comic. A draft for the
  undrawn page waits meanwhile, until the comic changes.
- A change keeps the earlier pages and the number of pages. The later ones are worked out afresh, in
  order, with their own details. If you took a later page's prop, that page gets the one that you
  gave up. If its spot is now taken, its prop goes on the nearest free spot, the left of two that
  are as near.
- After the film, the page lists each later page's new detail, and then its new result if a rescue
  became a fall or a fall a rescue.
- **Undo this change** brings back exactly the comic that you had. It and the list last until the
  comic next changes, or a reload. Letting him stumble with the same detail isn't a change.

### Hint

- If some detail would save him, Hint names a prop, and then a spot where it "would work" on that
  page. It keeps a prop in hand that can save him there, even if only another makes a way out.
- It leaves a detail that would save him as it is, says that it will, and adds the first of these
  warnings that's true. The last two are only for a page that's being changed, and page 6 has none.
  1. No detail could then save him on the next page.
  2. A later rescue would become a fall. It names the first such page.
  3. No detail could then save him on the first undrawn page, which it names.
- When no detail can save him on the first undrawn page, a *way out* is a change to one earlier page
  that saves him there, loses no later rescue, and lets some detail save him on the undrawn one.
  From the undrawn page, Hint names the latest page that has one, and the first prop in the box that
  makes one there. Its button opens that page with the prop in hand.
- On a page that's being changed, a prop that Hint picks is the first that makes a way out, and a
  spot is the leftmost that makes one with the prop in hand, if there are any.
- With nothing to suggest, Hint says that nothing can save him. It adds "Plant something for later!"
  on every page but the last.

### Saves and links

A save or a link holds a short code, with only the edition of the rules, the night and the details.
The pages are worked out afresh, so **a code must always mean the comic that it means today.** That
makes the rules of chains and rescues, and the tables of props, scenes and nights, part of its
format. site/src/rules/old_comics.tests fails if they change, and says what to do.

| Edition | A code | What sets off the unicycle |
|-|-|-|
| First | `thursday.unicycle5` | a push |
| Second | `v2.thursday.unicycle5` | a push or a bounce |

- The editions differ in nothing else. Every new comic is in the second, and so is a saved one that
  has no page drawn yet.
- A comic keeps its edition when it's read, gone on with, changed or sent. The cards, the signs in
  the ring, the arrows, Peek and Hint all follow the edition of the comic that's open.
- A link that can't be read says so, and one that stops short shows the pages that came, under a
  warning.
- A save that can't be read says so too, and you go on with the comic that's open, or else a new
  Monday one. Before that's saved, the old text is copied to "comic.unread" in the browser's
  storage.
- Tabs share one comic, and no dialog goes on warning of a comic that another tab has replaced.

### Pictures, the screen and the keyboard

- In any window from 320 by 300 up, a film begins with its caption, its whole picture and "Skip to
  the end" in view. The picture shrinks only if it has to, keeps its shape, and stays that size
  until you leave the page.
- When a film ends or is skipped, the focus goes to "Turn the page" only if it was on "Skip to the
  end" or on no control, and otherwise stays where you put it. Neither "Try another detail" nor
  "Undo this change" appears where Skip was.
- In a page's last picture, each arrow starts and ends at the props that its caption names. A prop
  whose first spot is now empty has a faint copy there, and its arrows go to that. If another prop
  has taken that spot, they go to where it ended up.
- Nothing covers an arrow's number, in Peek or in a page's last picture.
- In every small panel, a noise's word is whole or left out. The first link's close-up shows his
  whole head as well as the prop.
- Wherever the elephant gives its bounce, the sentence begins "The elephant’s spout bounces".
- If the browser resets its graphics, every picture comes back by itself, and no draft is lost.
- Every button is whole from 320 pixels wide up. On a phone, the cards are a row that scrolls, the
  line above Hint and Peek is set apart from the numbered list, and "How to play" fits a screen
  that's 640 pixels high.
- A printed page fits one sheet of US Letter, with any length of chain.

## What's proved, and what's only tested

`stet prove` proves the claims in site/src/rules/, which hold for every comic, including one from a
link or from storage. The brief's own rules come first.

- **A rescue uses only props that the earlier panel shows,** each once and where it's shown. That
  panel is the ring as it was, with exactly one prop added.
- **Each link follows from the stated properties:** the force, the reach and a push's clear run.
- **The same chain never saves him twice,** and a chain is used up only by saving him.
- **He lands in the net only if there's no rescue,** since the search misses no chain. The story
  takes the net's branch exactly when he landed there.
- **Props stay where they end up.** Each page begins with just the clutter or the leftovers, and a
  prop moves only if it's set off, to just the spot that the rules give.
- **The disasters grow grander.** Each stumble, and each in the forecast, is its scene's own, and
  takes one more prop for each rescue before it.

These are proved as well.

- The accident that's drawn, the reason for a miss and the ending are the ones that the rules give.
  A chain that doesn't get to him stops only when it has nothing left to set off.
- A change is made whenever its detail fits, keeps the night and the earlier pages, and gives each
  later page the detail that the rules give. A comic is always what its details give when played
  from page 1, and each page is the one that Peek works out.
- Hint's choice of a detail, a warning, a way out or giving up follows its rules above. A way out
  loses no rescue on any page, and nor does a detail that it says "will save him" with no warning.
- The editions' cards differ just as the table says. A comic is in one edition throughout, and its
  code begins "v2." exactly if that's the second.
- The search, reading any code, changing a page and finding a hint can't hang or panic, short of
  running out of memory. That doesn't say how long they take.

The proofs take the tables as given, so they'd still pass if a prop's reach were changed. They don't
say which night and details a code gives, or that a good code is read at all. Nor do they cover
what's drawn, written or saved, or what the buttons pass to the rules.

The rest is only tested. `stet test` runs the tests, of which the page's need Chromium.

- Several tests tour the same comics, in which every scene is both won and lost in each edition.
  Their fingerprints, and some comics that are written out, check that old codes mean what they did.
  A comic reads back from its code.
- Slow models check the accidents and their leftovers, changes to a page, and Hint's ways out and
  warnings. The model of accidents shares only the tables with the real rules.
- There's room for a detail on every page, each ending can be reached, and following the hints wins
  every night in either edition.
- Every card, each scene's forecast and ticket, and the captions of every slip and prop are compared
  with words that were written out by hand.
- The film, the close-ups and the arrows show what the search found, and keep the rules for
  pictures. That's checked on the data that is painted, and on only a few pixels. The sounds'
  timing is checked too.
- Page tests play the example above, and cover Hint's words, Peek, changes and Undo, saves, links,
  editions, two tabs, full storage, dragging, double clicks, random presses and the focus. They
  measure the buttons and the film in windows of many sizes, and the printed pages.

`stet test --scripts` also runs the scripts in test/, which drive Chromium from Node. One wipes
every canvas and expects it back, and the other starts a film by a script's press. For root, they
turn off Chromium's sandbox, since it won't start as root otherwise. That would give a hostile page
root's permissions, so they open only this project's own site.

## Known limits

- A film's sounds go on after the browser's Back to a friend's comic.
- A spot that Hint picks itself may cost a later rescue, and gets its warning only on the next
  press.
- On a sideways phone, the box that follows a film covers the foot of the last picture until you
  scroll.
- A link whose last spot is 10 can lose its 0 unnoticed, and then shows another comic.
- No button brings back a save that couldn't be read.
- When one prop has taken another's spot, an arrow in the last picture can be longer than a card's
  reach, or run the other way.
- Stet's pages are experimental. This one has been tried only in Chromium, in the tests' fonts, and
  not on a real phone. A real restart of the browser's graphics was tried only by hand.
- No test knows whether the goat looks like a goat, and nobody has listened to the sounds. Printing
  has been tried to PDF, but not on paper.

## Finding your way in the code

| In site/src/ | What it holds |
|-|-|
| rules/ | The props, the ring, the search, the story, changes and Hint, with no vars or views |
| film/ | Where everything is at each moment of an accident, as plain data |
| art/ | The drawings, which paint that data on a canvas |
| script.stet, words.stet | The story's lines, and the sentences that are built from the rules |
| studio.stet, projector.stet, band.stet | The state, the playing of a film, and the sound |
| app.stet, views/ | The markup, with its styles beside it |
| helpers.tests | What the page's tests share. Those are filed by subject, or beside their view |

`stet release` writes the site to site/dist.

The page uses Stet's look, icons, dialogs and tooltips. It leaves out extra/sortable, which reorders
a list where this drops a card on a picture, and widgets/tabs, since the row of pages is mostly a
forecast and the ending and the whole comic have no tab. It leaves out extra/undo too, which keeps a
history of steps where this has one change to take back, and no redo.
