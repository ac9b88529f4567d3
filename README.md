# Saved by the Background

Mr. Watts, a clown, only came to change a light bulb, and keeps being mistaken for a wire walker.
Before each of his six stumbles, you add one harmless prop to the earlier panel. The page looks for
a chain of pushes, frights and bounces that knocks him back onto the wire, plays it, and draws a
panel for each link. Props stay where they end up, and each rescue makes the next disaster grander.

It's a web page written in Stet, and drawn on 2D canvases. Stet's pages are experimental, and this
one has only been tried in Chromium.

    stet run --watch     # serves it at http://127.0.0.1:8080, and needs Node 22.15 or later
    stet test            # runs the tests, of which the page's need Chromium
    stet test --scripts  # runs the scripts in test/ too, which drive Chromium from Node
    stet prove           # proves the claims
    stet release         # writes the site to site/dist

## How to play

Pick a card and a spot, or drag the one to the other, and press **Let him stumble!** Arrows show
what could set off what, and the row along the top shows the disasters to come. **Hint** names a
prop and then its spot, **Peek** shows the chain and its leftovers beforehand, and **Try another
detail** changes any page that you've drawn. There are five nights to choose from, eleven scenes and
four endings. Your comic is kept in the browser, and a finished one can be printed or sent as a link.

- A card says what sets its prop off, what it gives, how many spots that reaches on either side, and
  whether the prop moves.
- A push or any bounce sets off the unicycle, and a fright doesn't. In a comic that was begun before
  that rule came in, only a push does (see "Saves and links").
- A push stops at the first prop in its way. Frights and bounces pass over things.
- Each prop takes one turn, and sets off one thing. If it moves, it stops on the free spot nearest
  to that thing, and of two that are as near, on the one nearer to where it began.
- A rescue ends with a bounce that reaches the spot where he falls. The first takes at least two
  props, and each one after takes one more. Of several rescues, the longest is drawn.
- A rescue doesn't need the new prop. Leftovers that save him by themselves are the reward for
  planning.
- Two chains are the same if they have the same props in the same order, wherever those stand.
- With no rescue, the nearest miss plays out, and its props stay where they end up too. That's the
  longest chain that fails only because it has saved him before. If there's none, it's the longest
  whose bounce gets to him with too few props, unless one that doesn't get to him is at least two
  props longer. Failing that, it's the longest of all.
- Of two rescues or misses that are as good, the one drawn is the one whose prop stands further left
  in the earlier panel, at the first link where they differ.
- The last prop heads for the spot where he falls if its bounce reaches there, even in a miss.
  Otherwise it stays put.

## Changing a page

- Every drawn page of your own comic has **Try another detail**, even after the ending and in "Read
  your whole comic". It opens the page for planning, with its detail in place. Props that only later
  pages use can be picked.
- Nothing is saved before **Let him stumble!** The draft is dropped by **Keep it as it was**, by
  opening another page, by a reload, and by another tab's change to the comic. A draft for the
  undrawn page waits meanwhile, until the comic changes.
- A change keeps the earlier pages and the number of pages. The later ones are worked out afresh, in
  order, with their own details. If you took a later page's prop, that page gets the one that you
  gave up. If its spot is now taken, its prop goes on the nearest free spot, the left of two that
  are as near.
- While the changed page's film plays, the row along the top shows only the disasters to come from
  that page on. Then the page lists each later page's new detail, and then its new result if a
  rescue became a fall or a fall a rescue.
- **Undo this change** brings back exactly the comic that you had. It and the list last until the
  comic next changes, or a reload. Letting him stumble with the same detail isn't a change.
- While you change a page, Peek also makes the row show the comic as it would be, marked "Preview".
  A page that you're only reading shows nothing of your draft, and "In the ring" describes only a
  prop that's in that ring.
- When no detail can save him on the first undrawn page, a *way out* is a change to one earlier page
  that saves him there, loses no rescue on a later page, and lets some detail save him on the
  undrawn one. Hint names the latest page that has one, and the first prop in the box that makes
  one there. Its button opens that page with the prop in hand.
- While you change a page, Hint picks the first prop that makes a way out, and the leftmost spot
  that does, if there is one. It keeps a prop in hand that can save him on that page, even if only
  another prop makes a way out.

## Help, pictures and the keyboard

- The planning arrows show the ring as it stands, and Peek shows the true chain. So a chain can use
  a push that had no arrow, once the prop in its way has gone.
- Hint never moves or changes a detail that would save him. It says that it will, and adds the
  first of these warnings that's true. The last two are only for a page that's being changed, and on
  page 6 it never warns.
  1. No detail could then save him on the next page.
  2. A later rescue would become a fall. It names the first such page.
  3. No detail could then save him on the first undrawn page, which it names.
- When Hint chooses the spot itself, it says that the prop "would work" there, which is about that
  page alone. Another press gives any warning.
- When nothing can save him and there's no way out, Hint says so. It adds "Plant something for
  later!" on every page but the last.
- In any window from 320 by 300 up, a film begins with its caption, its whole picture and "Skip to
  the end" in view. The picture shrinks only if it has to, and keeps its shape. It stays that size
  until you leave the page, so nothing jumps as the film ends.
- When a film ends or is skipped, the focus goes to "Turn the page" only if it was on "Skip to the
  end" or on no control. Otherwise it stays where the reader put it.
- In a page's last picture, each arrow starts and ends at the props that its caption names, or at
  their faint copies. A prop has a faint copy if the spot where it began is now empty. If another
  has taken that spot, the arrows go to where the prop ended up, so they may be longer than a card's
  reach, or run the other way.
- If the browser resets its graphics, every picture comes back by itself, and no draft is lost. So
  paint any new canvas through `keep_painted`.
- Nothing covers an arrow's number, in Peek or in a page's last picture.
- Every button is whole from 320 pixels wide up. On a phone, the cards are a row that scrolls, and
  the line above Hint and Peek is set apart from the numbered list.
- In every small panel, a noise's word is whole or left out. The first link's close-up shows his
  whole head as well as the prop.
- Wherever the elephant gives its bounce, to a prop or to him, the sentence begins "The elephant’s
  spout bounces".

## Saves and links

A save or a link holds only the edition of the rules, the night and the reader's choices, and the
pages are worked out afresh. So **a code must always mean the comic that it means today,** and the
rules under "How to play" and the tables of props, scenes and nights are part of its format.
rules/old_comics.tests fails if they change, and says what to do.

| Edition | A code | What sets off the unicycle |
|-|-|-|
| First | `thursday.unicycle5` | a push |
| Second | `v2.thursday.unicycle5` | a push or a bounce |

- Every new comic is in the second edition. So is a saved one that has no page drawn yet.
- A comic keeps its edition for good: when it's read, gone on with, changed or sent. The cards, the
  signs in the ring, the arrows, Peek and Hint all follow the edition of the comic that's open. So a
  reader who is partway through an old comic meets the new unicycle in her next one.

A link that can't be read says so, and one that stops short shows the pages that came, under a
warning. The one cut that can't be seen is a last spot of 10 that has lost its 0.

A save that can't be read says so too, and the reader goes on with the comic that's open, or else a
new Monday one. Before that's saved, the old text is copied to "comic.unread" in the browser's
storage. The page has no button to bring it back.

## What's proved

These are claims in site/src/rules/, most of them on the types `Accident`, `Setup`, `Page` and
`Comic`. They hold for every comic, including one from a link or from storage.

- **A rescue uses only props that the earlier panel shows,** each on the spot where it's shown, and
  each once. That panel is the ring as it was, with exactly one prop added.
- **Each link follows from the stated properties.** The prop is given a force that sets it off, it's
  in reach, and nothing is in the way of a push.
- **In the second edition, a push or a bounce sets off the unicycle.** In the first, only a push
  does. A fright does in neither. Every other prop is set off by the same things in both.
- **A comic is in one edition throughout,** even after a change. Its code begins "v2." exactly if
  that's the second, and a code without "v2." is always read as the first. That the rest of an old
  comic is as it was is only tested. So is the edition of a new comic, or of a save with no pages.
- **A page's stumble is its scene's:** the same force, reach, start and fall. It takes two props,
  and one more for each rescue so far. The disasters to come are the later scenes' own too, as
  they'll be if he's saved each time.
- **The same chain never saves him twice.**
- **He lands in the net only if there's no rescue.** The search misses no chain that keeps the
  rules, and a chain is used up only by saving him. The story takes the net's branch exactly when
  he landed there.
- **The accident that's drawn is the one that the rules above choose,** whether it's a rescue, a
  miss or a tie. The reason for a miss is the true one: a repeat, too few props, or not getting to
  him. A chain that doesn't get to him stops only when it has nothing left to set off.
- **Props stay where they end up.** The first page begins with exactly the night's clutter, and each
  later one with the last one's leftovers. Nothing appears, vanishes or shares a spot. A prop is only
  displaced if its card says that it moves and it was set off, and it stops on just the spot that the
  rules give, even in a tie or as the last of a chain.
- **The story ends after six pages.** He's a star exactly if he's saved on all of them, and the net
  tester exactly if on none. Otherwise the last page decides the ending.
- **A change loses no page.** It's made whenever the detail fits on that page. The night, the earlier
  pages and the number of pages stay, and each later page gets just the prop and the spot that the
  rules above give. A later rescue may still become a fall.
- **A comic is exactly what its details give when played from page 1,** even after a change. A page
  that's drawn is the one that Peek works out for the same detail.
- **Hint's prop or spot can save him on the open page,** and it has one whenever some detail would.
  It leaves a detail that would save him as it is. When it gives up, it has you plan ahead exactly
  if there's a later page. That following the hints wins a whole night is only tested.
- **If Hint says that your detail will save him, and gives no warning, using it loses no rescue on
  any page.** It gives the first of its three warnings that's true, with the right page, and gives
  none only if none is true.
- **Hint sends you back exactly when there's a way out** (see "Changing a page"), and only from the
  undrawn page. It names the latest page that has one, and the first prop that makes one there.
- **On a page that's being changed, Hint picks a way out if it can:** the first prop that makes one,
  or the leftmost spot that makes one with the prop in hand. A way out loses no rescue on any page.
  Any other prop or spot that Hint picks may lose one, and it warns of that only on the next press.
- **The search always ends,** and reading a code, whatever is in it, changing a page and finding a
  hint can't hang or panic, short of running out of memory. That doesn't say how long they take.

The proofs cover only rules/. They take its tables as given, so they'd still pass if a prop's reach
were changed. They don't say which night and details a code gives, or that a good code is read at
all. They say nothing about what's drawn or written on the screen, what's saved, or which values the
buttons pass to the rules. So the cards, the row of pages, Hint's words, Peek's pictures and
preview, the list of changes, Undo, and saving nothing before he stumbles are only tested.

## What's only tested

Several tests go over the same 640 comics (rules/tours.tests), 320 in each edition, in which every
scene is both won and lost.

- Old codes mean what they did. Six comics are written out, and fingerprints cover those 640 and
  every other detail that could have gone on their pages. A comic reads back from its code.
- A slow model tries every order of the props, and shares only the tables with the real rules. It
  agrees on every rescue and miss, on which is drawn and on where each prop ends up, both in random
  rings with chains spent and through the 640 comics.
- Three more slow models go over those comics. One changes a page by trying codes until one can be
  read, for an eighth of the details on each page. The others list Hint's ways out and its warnings.
- There's room for a detail on every page. Following the hints wins all five nights in either
  edition, and each ending can be reached.
- All twelve cards, and the forecast and ticket of all eleven scenes, are read back from the page.
  The captions of every slip and prop are compared with words that were written out by hand.
- In every scene, he's drawn starting and falling where the search has him, and the film and the
  arrows follow the chain. A film starts with the earlier panel and ends with the leftovers, and each
  close-up shows its prop. In the last frame, both ends of each arrow are at what its caption
  names, and at no other prop. No small panel cuts a word, and the first link's has his whole head.
  That's all checked on the data that is painted, and on only a few pixels.
- Each arrow's number touches its arrow and no other number, for every detail that could have gone
  on those pages. That nothing is painted over one is checked in the pixels of one chain of eight.
- Page tests also cover changing a page, its list, Undo, Peek's preview and leftovers, reloads, two
  tabs, full storage, damaged saves, every cut of one link, dragging, double clicks and a phone's
  width. No dialog goes on warning of a comic that another tab has replaced, and neither "Try
  another detail" nor "Undo this change" appears where "Skip to the end" was. Every other button
  keeps the focus through the end of a film.
- On the page, an old save is read, gone on with, hinted at, changed and sent by its own rules, with
  a card that says so.
- On a phone, the line above Hint and Peek stands clear of the list, and all of "How to play" fits a
  screen that's 640 pixels high.
- The buttons for planning, changing and reading a page, and the ending's, are whole at ten widths
  from 320 to 1366, in the tests' fonts.
- A film begins in full view at 32 sizes of window, with and without touch, and is no smaller than
  it has to be. At nine sizes it's watched to its end. It also comes into view when a script presses
  its button. That's all in Chromium, and not on a real phone.
- Through 180 random presses, the row of pages matches the save except during a peek at a change,
  and a page that's being read shows its own ring and describes no other prop.
- Every canvas on every screen is painted again as it was, after a script (test/graphics_reset.mjs)
  wipes it and sends the browser's events. A real restart of the GPU process was tried by hand.
- With any length of chain, a printed page fits one sheet of US Letter, in the tests' fonts.

No test knows whether the goat looks like a goat. The sounds' timing is tested, but nobody has
listened to them. Printing has been tried to PDF, but not on paper.

## The code

| In site/src/ | |
|-|-|
| rules/ | The props, the ring, the search, the story and changes to it. It has no vars or views |
| film/ | Where everything is at each moment of an accident, as plain data |
| art/ | The drawings, which paint that data on a canvas |
| script.stet, words.stet | The story's lines, and the sentences that are built from the rules |
| studio.stet, projector.stet, band.stet | The state, the playing of a film, and the sound |
| app.stet, views/ | The markup, with its styles beside it |

It uses Stet's look, icons, dialogs and tooltips. It leaves out extra/sortable, which reorders a
list where this drops a card on a picture, and widgets/tabs, since the row of pages is mostly a
forecast and the ending and the whole comic have no tab. It leaves out extra/undo too, which keeps a
history of steps where this has one change to take back, and no redo.
