# Reviews

## 2027-01-09, of f0c9634

One bug, in the page's layout. None was found in the rules, the money or the saves.

**Tried,** on the built site in Chromium:

- 54 games from 1880 to their endings, with random postings, machines, orders and presses of the mill's
  button. About once a season, the purse, the socks, the orders and the piles on the page were checked
  against sums made from the save. They all agreed, and each ending came back after a reload.
- 80 saves written by four earlier versions of the game. They all opened.
- Two tabs, one of them frozen or brought back with Back; full storage; double presses; the keyboard;
  and some thirty window sizes, with a mouse or by touch.

### Bug: on a short screen, an offer and an order hide the whole workshop

- **Input.** Use a window of 640×304, as on a small phone held sideways. In a new game, accept the
  school's order in Spring 1884, and play until the clock stops for the Hall's offer in Spring 1885.
- **Right answer.** The player can still look over the knitters, post them and buy machines. README.md
  says that an offer "has to stand for a year while the game is played".
- **What it did.** The top bar and the two cards fill the window, however far it's scrolled. None of the
  48 buttons for skills, machines and the mix can be seen or tapped, and the cards can't be put away.
  The player has to accept, which is final, play out 1885 blind, or turn the phone.
- The same happens in 1922, with the store's order and the tailor's offer, and at 667×300 and 640×300.
  At 667×331, just 16 pixels of the workshop show. An upright phone is fine.

### For the owner to decide

These aren't counted as bugs. README.md names the first three.

1. **Should the mill take hand-knitted orders?** It refuses them, which the ticket doesn't ask for.
   Accept only the Hall's order in 1885, and post Agnes and Hannah to legs. The clock stops in Winter
   1887 with all six pairs missing, and the bank shuts the workshop in Spring 1888, owing £749. That
   purse (£67) couldn't have paid the mill anyway, but a full one is refused too, and the tailor's
   forfeit can be £3,500. The offer doesn't say so, though "How to play" does.
2. **Should the ending name a forfeit that sinks the workshop a little later?** Accept the school's
   order, post Martha and Hannah to legs, and press the mill's button four times in Winter 1888. A
   forfeit of £280 leaves the purse at −£216, and the bank shuts the workshop in Autumn 1889. The ending
   says only "The workshop owed £263", with nothing about the order.
3. **Should the page say when the fifth years are lost?** Cut the last 50 characters off the stored
   list of 1885, 1890 and 1895. The ending in 1896 then offers no year to go back to, and doesn't say
   why, though the first two are whole.
4. **Should a filled order's card stay for a moment?** It goes at once, so one press too many lands on
   whatever was under it. A double click is ignored, but a press half a second later isn't. At the stop
   in Winter 1888, with the page scrolled to the top, a fourth press buys the treadle ribber for £100 at
   844×340, and apprentices Edith to the heel at 1366×650.
