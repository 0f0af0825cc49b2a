# Reviews

## 2027-01-09, of f0c9634

One bug, in the page's layout. None was found in the rules, the money or the saves.

**Tried,** on the built site in Chromium:

- 54 games from 1880 to their endings, with random postings, machines, orders and presses of the mill's
  button. About once a season, the purse, the socks, the orders and the piles on the page were checked
  against sums made from the save. They all agreed, and each ending came back after a reload.
- 80 saves written by four earlier versions of the game. They all opened.
- Two tabs, one of them frozen or brought back with Back; full storage; double presses; the keyboard;
  and some thirty window sizes, with a mouse or by touch.

### Bug: on a short screen, an offer and an order hide the whole workshop

- **Input.** Use a window of 640×304, as on a small phone held sideways. In a new game, accept the
  school's order in Spring 1884, and play until the clock stops for the Hall's offer in Spring 1885.
- **Right answer.** The player can still look over the knitters, post them and buy machines. README.md
  says that an offer "has to stand for a year while the game is played".
- **What it did.** The top bar and the two cards fill the window, however far it's scrolled. None of the
  48 buttons for skills, machines and the mix can be seen or tapped, and the cards can't be put away.
  The player has to accept, which is final, play out 1885 blind, or turn the phone.
- The same happens in 1922, with the store's order and the tailor's offer, and at 667×300 and 640×300.
  At 667×331, just 16 pixels of the workshop show. An upright phone is fine.

### For the owner to decide

These aren't counted as bugs. README.md names the first three.

1. **Should the mill take hand-knitted orders?** It refuses them, which the ticket doesn't ask for.
   Accept only the Hall's order in 1885, and post Agnes and Hannah to legs. The clock stops in Winter
   1887 with all six pairs missing, and the bank shuts the workshop in Spring 1888, owing £749. That
   purse (£67) couldn't have paid the mill anyway, but a full one is refused too, and the tailor's
   forfeit can be £3,500. The offer doesn't say so, though "How to play" does.
2. **Should the ending name a forfeit that sinks the workshop a little later?** Accept the school's
   order, post Martha and Hannah to legs, and press the mill's button four times in Winter 1888. A
   forfeit of £280 leaves the purse at −£216, and the bank shuts the workshop in Autumn 1889. The ending
   says only "The workshop owed £263", with nothing about the order.
3. **Should the page say when the fifth years are lost?** Cut the last 50 characters off the stored
   list of 1885, 1890 and 1895. The ending in 1896 then offers no year to go back to, and doesn't say
   why, though the first two are whole.
4. **Should a filled order's card stay for a moment?** It goes at once, so one press too many lands on
   whatever was under it. A double click is ignored, but a press half a second later isn't. At the stop
   in Winter 1888, with the page scrolled to the top, a fourth press buys the treadle ribber for £100 at
   844×340, and apprentices Edith to the heel at 1366×650.

## 2027-01-09, a second look, of 68451fa

Four bugs. The first can cost a player the game, and the others are small. None is in the sums or the saves.

**Tried,** where the first review hadn't looked:

- On the built site in Chromium: presses at the moment when the clock stops by itself, held keys, Escape
  and P in dialogs, Shift+Tab, toasts by touch, blocked storage, dark and high-contrast modes, sorting a
  full ledger, and a processor slowed six times.
- On the rules, in a scratch copy: 2,500 random games, and several thousand with a few decisions each,
  comparing the stops and the advice with README.md. The heel was never lost without a warning, or saved
  after it was called doomed, and all 2,500 endings read back from their saves.

Each bug below was then seen on the built site.

### Bug 1: a press on one customer's Accept can take another's order

- **Input.** In a new game, leave the school's offer open in 1884, and play on at 1×. Press its Accept in
  the last instant of Winter 1884, so that the mouse button goes down while the card says "The school",
  and comes up 0.15 seconds later, in Spring 1885.
- **Right answer.** The school's order is accepted, or nothing is. Accepting is final, so it shouldn't
  bind the player to terms that weren't on the page when they pressed.
- **What it did.** It accepted and saved the Hall's order, which is hand-knitted and has a forfeit of £720.
- So does a click or a tap that comes just after the change, before anyone could have read the new card.
  That's easy to do at 8×, where an offer stands for two seconds.
- At the end of 1921, in a workshop that still knows every step, a press on the store's Accept takes the
  Prince's tailor's order. Its forfeit is £3,500, and the mill won't help with it.
- An offer also takes a click that was meant for the button that it has just covered. At 1366×650, Accept
  appears over Polly's Leg, and a click there 0.1 seconds into Spring 1881 takes the vicar's order.

### Bug 2: the bank can shut the workshop with no warning of debt

- **Input.** In a new game, accept nothing. At the stop in Spring 1885, buy the treadle seamer and post
  Hannah to toes. Then just press Play at each stop.
- **Right answer.** In Spring 1892 the purse is −£166, and the page says that the workshop is deep in debt.
  README.md says that the clock stops "if the debt is over £83", and "for every trouble".
- **What it did.** The clock stops, but the toast and the advice say only that Hannah retires in 1896, and
  that someone should be apprenticed. The purse is red, and that's all. One season later the bank shuts
  the workshop, owing £264, and the warning that gives the bank's limit has never been shown.
- For a shorter case, post Martha, Agnes and Hannah to legs in Spring 1880. The stop in Winter 1881, at
  −£174, only repeats that nobody takes the heels. The story ends in Spring 1882.

### Bug 3: on a phone or a tablet, the toast for a stop covers Play

- **Input.** At 390×664, with the page scrolled to the top, press Play and wait for the vicar's offer.
  Then tap the middle of Play.
- **Right answer.** The clock goes on, and the date and the purse can be read while deciding.
- **What it did.** The toast lies over the purse, most of the date and the lower half of Play, and the tap
  does nothing. It goes after five seconds, or with its ×. It covers the middle of Play at 320×568,
  360×640, 768×1024 and 1024×768 too.

### Bug 4: the advice suggests a first machine during a hand-knitted order

- **Input.** In a new game, accept only the Hall's order in Spring 1885, post Martha and Jonas to feet, and
  play until Summer 1885.
- **Right answer.** No machine is suggested, since the workshop has none. README.md says that the advice
  suggests "no first machine while any are under way or on order", of hand-knitted socks.
- **What it did.** "The toe is holding everything up. A faster machine or more hands there would clear the
  pile." A seamer would clear that pile, so it may be README.md that should change.

### For the owner to decide

1. **Should Play ignore a press just after the clock has stopped by itself?** A player who's reaching for
   Pause starts it again. At 8×, one such press at the school's stop in Winter 1888 lets the order be
   forfeited half a second later. Holding P down also starts and stops the clock with each repeat of the key.
