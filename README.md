# Who Turns the Heel

A game about a village sock workshop, from 1880 to 1930. Each machine that you buy makes the
handwork that's left matter more, and no machine can turn a heel. Keep the workshop open until 1930,
with someone who can still turn one. A whole game takes 13 minutes at ordinary speed.

- **Press Play,** or P. The keys 1, 2 and 3 set the speed. The clock stops by itself for trouble,
  for an offer, and for an order's last winter. Only a press that begins at least half a second later
  starts it again. After your own Pause, Play works at once. A held key is one press.
- **Buy machines** at the cuff, leg and toe benches, and watch where the socks heap up next.
- **Press a knitter's skill** to keep them to that step, or to apprentice them if they don't know it.
  Press it again to free them.
- **Choose how many socks are fancy** at the market.
- **Accept a customer's order,** or play on and let the offer lapse.
- **Send pairs to the mill** if an order falls behind.

The game is saved in the browser each season. Nothing in it is random. Every control can be reached in
any window down to 640×300, or 320×568 upright, and no message covers the date, the purse or the
clock's controls.

It's written in Stet, whose pages are experimental, and it has only been tried in Chromium.

    stet run --watch    # serves it at http://127.0.0.1:8080, and needs Node 22.15 or later
    stet prove          # proves the claims
    stet test           # runs the tests, some of which need Chromium
    stet release        # writes the site to site/dist

## Orders

Ten customers each make one offer, and site/src/rules/customers.stet has their terms.

- An offer stands for its whole year, and the clock stops as it arrives. Accepting is final. It's
  refused, with the reason, if the workshop can't make such socks or the story is over.
- A press of Accept counts only if that same offer had been on the page for half a second when the
  press began, whether by mouse, finger or key. Otherwise it does nothing. An offer that's there when
  the page opens needs no wait, but one that comes by going back, or from another tab, does.
- An open order is short while its deliveries, the mill's included, plus the matching socks under way or
  on the line, come to fewer pairs than it asks. Each new pair is for the short order that's due soonest
  and can still be made, and takes the place and the turn of the pair that the mix would have given.
- A finished pair that matches an open order goes to it at once, at the order's price. It counts in the
  ledger's pairs and takings, and never reaches the stalls. The last one closes the order.
- At the end of its due year, after that moment's deliveries, an unfilled order closes, and each missing
  pair costs its price. An order that isn't yet due when the story ends costs nothing.
- Hand-knitted socks match only each other, and no machine takes one. One that still needs a step that
  nobody knows is unraveled, though its order stays open. On the stalls they count as fancy.
- Lasting to 1930 with £22,000 or more is "By royal appointment".
- Saves and fifth years from before there were orders open with nothing accepted.

These were decided where the ticket was silent.

- The workshop can make a sock if, for each step, someone knows it or a machine that it owns can do it,
  whoever is posted where. A refusal names every step that's in the way.
- "Those under way" could mean all pairs or the matching ones, so an offer shows both.
- No pair is begun for an order at the moment when it falls due.
- A hopeless hand-knitted sock is unraveled at once, even in someone's hands. A finished one whose match
  was unraveled stays on the line.
- An order that falls due at the very moment when the story ends is forfeited.
- The advice suggests no machine for a pile that has any hand-knitted sock in it. It may for a pile that
  has none, even a first machine during a hand-knitted order. When no pile is holding things up, it
  suggests trying a first machine only if no hand-knitted socks are under way or on order. It doesn't
  suggest fewer fancy socks while an order calls for them.
- A delivery shows among the last pairs sold, marked as an order's.
- Offers and open orders lie along the foot of the window. They take less than half its height, and
  scroll if they need more. Accept doesn't ask again.
- The chronicle dates a missed order to the spring after its due year, as that's when it closes.

## The mill

- An open order's button sends five pairs to the mill, or all that are missing if that's fewer. The mill
  knits any style and yarn, whatever the workshop knows or owns.
- Those pairs are delivered at once. They count toward the order and can fill it, and it shows how many
  came from the mill. The workshop pays half the order's price for each, in the ledger's Mill column.
- They aren't in the workshop's pairs or takings, or in what the chronicle says that the order brought
  in. The stalls and the socks under way are untouched.
- It's refused, with the reason, before the first mill opens in 1887, if the purse can't pay, or once
  the story is over. The mill knits by machine, so it also refuses the hand-knitted orders: the Hall's,
  Bond Street's and the Prince's tailor's.
- If an order is still open when the winter of its due year begins, the clock stops, and the page gives
  its missing pairs and forfeit.
- When a forfeit sinks the workshop, the ending names the order and the sum.
- Saves and fifth years from before this open with nothing from the mill.

These were decided where the ticket was silent.

- A purse that can't pay for the whole batch gets no smaller one. One that has just enough can be emptied.
- Of several reasons to refuse, the page gives the one that lasts longest: the story's end, then
  hand-knitting, then that there's no mill yet, then the purse.
- The button doesn't ask again, and a press isn't in the chronicle unless it fills the order.
- The clock stops for an order's last winter even if the mill can't help, or the socks under way would
  fill it in time. The order goes on giving its missing pairs and forfeit all that winter.
- A forfeit has sunk the workshop if the bank shuts it at that moment, and wouldn't have without it.

## Where the brief was silent

- A knitter who's posted to a step isn't free for other steps, and waits if its pile is empty. When
  several want the same sock, a posted knitter comes first, then a machine, then a free knitter.
- Socks match if they have the same style and the same yarn, and both or neither are hand-knitted.
- The workshop keeps up to 48 socks under way, and buys wool for a pair whenever there's room.
- A teacher has one apprentice at a time, and knits at half speed. Lessons that are interrupted still
  count, and another teacher takes over from one who retires, if any is available.
- At the cuff, leg and toe, an heir arrives with their parent's level or 30, whichever is lower. At the
  foot it's the best level in the workshop, the parent's included, or 30, whichever is lower. Levels
  are taken after that season's fading, and the heir's skills are fresh. Nobody arrives knowing the
  heel. A finished apprenticeship gives 30.
- If nobody and no machine can knit a fancy leg, the fancy socks that still need one are unraveled.
- The story ends early if the heel or the foot is lost, or if the workshop owes over £250. You can
  then go back to one of the last few fifth years, which erases those after it.
- A workshop that reaches 1930 in debt has lasted, since the bank hasn't shut it. The ending's story
  says how much it owes.
- When the story ends partway through a year, the ledger has a row for it, marked as a part year, and
  the purse's chart ends at the last purse. The other two charts and "Last year's profit" keep to
  whole years. There's no such row while the story goes on, or if it ends at the turn of a year.
- Starting again and going back both ask first, and say what will be lost. Declining, or pressing
  Escape, changes nothing and leaves the ending open. No game, and no year to go back to, is erased
  or replaced until the player has agreed to it.
- If the saved game can't be read, the page says so, and offers to go on from the latest fifth year
  that's kept, or to start afresh. If no fifth year can be read, it offers only the fresh start. Until
  the player chooses, the clock doesn't run and nothing that's stored is overwritten. A first visit gets
  no such message. A tab that still has the game open saves it as usual, which mends the save.
- The clock stops at a season's end if the heel will retire within four years with no successor, if
  the knitter whom it depends on is forgetting it, if nobody will take a waiting sock, or if the debt
  is over £83. It stops again every year and a half while the trouble lasts, and sooner if one other
  than debt was mended and comes back. Once the heel can't be saved, it doesn't stop for any of them.
- A stop names every trouble that's due one, and each then counts as told. For debt it gives the bank's
  limit. The advice says what to do about the most pressing, and names the rest below it, until the next
  decision or the next season's end. A game that has just been opened names every trouble that it has.
- Two tabs share one game. When one saves, the other stops its clock and withdraws any question.
  That counts as the clock stopping by itself, so Play waits its half second.

## The rules, and how they're kept

The rules in this table are proved, apart from the gaps that are named in it and below it. Time passes in
*ticks*, 100 to a season. A *decision* is something that the player does, such as buying a machine.
A sock's *design* is its style, its yarn and whether it's hand-knitted.

| Rule | Where, in site/src/rules |
|-|-|
| A sock begins at the cuff, and moves on one step at a time, just when that step's stitches are done. Its wait counts from the tick at which it reached its step. | sock.stet |
| Only a sock that's in hand is worked on, and it goes on by at most one step in a tick. It never changes its design, or loses stitches or its place in the queue partway through a step. No decision changes a sock. | floor.stet |
| A sock is only unraveled if it needs a fancy leg that nobody can knit, or is hand-knitted and needs a step that nobody knows. That's proved until work on its toe begins, and only tested from there. Every sock that was begun is counted as waiting, in hand, on the line, paired or unraveled. | floor.stet, promises.stet |
| A pair is two finished socks of the same design, and no two that match are left on the line. | floor.stet |
| There's one sale for each pair, in the tick that finishes it, and nothing else brings money in. If an open order matches the pair, it goes to that one order, at the order's price, and leaves the stalls alone. Otherwise it goes to the stalls, at the market's price at that moment. | workshop.stet |
| An order is accepted just when it's this year's offer, it hasn't been accepted, the story isn't over and a knitter or a machine can do each step. A refusal's reason is true. No decision but accepting and sending to the mill changes an order. | workshop.stet, jobs.stet |
| An order takes only matching pairs, only while it's open, and never more than it asked. Once it's closed it never changes, and the workshop's deliveries, the mill's and its forfeited pairs add up to exactly what it asked. | order_book.stet, promises.stet |
| An order forfeits nothing until its due year is over, and is never open after that. Each missing pair then costs its price. The sum is proved, but that every missed order is charged is only tested. | workshop.stet, order_book.stet |
| Pairs go to the mill just when the order is open and isn't hand-knitted, it's 1887 or later, the purse can pay and the story isn't over. A refusal's reason is true, and a refusal changes nothing. | workshop.stet |
| Sending to the mill gives that one order five pairs, or all that are missing if that's fewer. Each costs half the order's price, which is booked as paid to the mill. The workshop's own pairs, takings, stalls and socks don't change. No pair comes from the mill in any other way. | workshop.stet, promises.stet |
| Sending to the mill never brings money in, and never puts the workshop in debt, or deeper in it. | workshop.stet |
| No machine ever works on a hand-knitted sock. | workshop.stet, jobs.stet |
| A free knitter can do any step that they know, a posted one just their own, and an apprentice none. A machine does its own step once it's bought, never a heel, a foot or a hand-knitted sock, and a fancy leg only if it's the last frame. | jobs.stet |
| After every tick and every decision, everyone who holds a sock can do it, and nobody is idle while one that they can do is waiting. | jobs.stet |
| A worker who takes a job takes the longest waiting one that they can do. Posted knitters choose first, then machines, then free knitters. | jobs.stet |
| Every apprentice has a teacher who still has the skill, has no other apprentice and isn't an apprentice too. A knitter can be apprenticed just when there's such a teacher and they aren't teaching anyone, and they get the most skilled one. | crew.stet |
| Posting, apprenticing or freeing a knitter changes nobody else's duty, and no other decision changes anyone's. | workshop.stet |
| A knitter learns a step only as an apprentice, at the tick that completes their lessons. Once nobody knows a step, nothing that happens in that workshop brings it back. | promises.stet, crew.stet |
| A chair goes to the next generation in the year that its knitter retires, and at no other time. The heir arrives with the levels under "Where the brief was silent", never better at a step than the person whom they picked it up from, and never knowing the heel. | promises.stet, crew.stet |
| A tick raises the skill that a knitter is using, until it's mastered. A season's end takes two points from every skill that hasn't been used or taught for half a year, and from no other. More skill is never slower. | promises.stet, skill.stet |
| More machines, or more socks on the stalls, never raise a price, and a pair always fetches at least £1. With no mills or machines, 80 plain pairs or 20 fancy ones halve their price. | market.stet |
| Each machine that's bought lowers the plain price as two more pairs on the stalls would. Only the last frame does that to the fancy price. | market.stet, workshop.stet |
| A machine arrives only by being bought, just when it's on sale, the purse can pay for it and the story isn't over. | workshop.stet |
| The purse is what it began with plus every year's profit. Once the story has ended, £120 plus the profits in the ledger is exactly the purse. | workshop.stet, books.stet |
| The story ends just when the heel or the foot is lost, the debt is over £250, or it's 1930. Time then stops. | workshop.stet |
| Of the troubles that are found at a season's end, those that are due a stop are all picked out to be named, and they alone count as told. Finding the troubles, stopping the clock and showing their words are only tested. | lookout.stet |

The rules on sales, orders and hand-knitting share a gap. It's only tested that a sale is booked as the
very pair that was finished, and that an order's socks have the design that its customer asked for. So
the proofs alone wouldn't stop a machine-made pair from going to a hand-knitted order.

Two rules are proved of the page, in site/src/app.stet.

- "Start again" and "Go back" erase nothing until the player has said yes to a question, or has chosen
  what replaces a save that can't be read. That no other control erases the game is only tested, since
  nothing is proved about what an ordinary save writes.
- No control accepts an order without passing the check of half a second. That the check is right, and
  is given the times when the press began and when that offer was drawn, is only tested.

The proofs take the calendar and the game's tables as given, such as the stitches in a step, the
machines' prices, the eras, the customers' terms and the years of retirement. They don't rule out a
crash, as from a number so large that it overflows.

These are only tested too.

- How many stitches a worker adds in a tick, how fast practice tells, and that a teacher is slowed.
- That the floor is kept full, with matching pairs for the right order or else in the chosen mix, and
  that hopeless fancy and hand-knitted socks do get unraveled. Picking the soonest due of the short
  orders is proved, but finding those that are short and can still be made is only tested.
- That a player who accepts nothing has the same socks, skills and purse as before. Four whole games are
  compared, season by season, with a record that was made before there were orders.
- That a player who sends nothing to the mill does too. Four games with orders are compared in the same
  way, with a record from before the mill took any.
- That a forfeit goes in its due year's row of the ledger, after that moment's deliveries, and a payment
  to the mill in the row of its own year.
- That the clock stops for each offer and for an open order's last winter, which of several reasons the
  mill's refusal gives, what the chronicle says that an order brought in, and which forfeit the ending names.
- That the levels which an heir picks up are those after that season's fading, and that the rest of
  that tick leaves them alone.
- That a retiring knitter's sock goes back to the pile and not straight to their heir, that their
  apprentice gets another teacher if there is one, and that a tick changes no duty without a reason.
- How the mills and the demand move prices, and how the stalls clear.
- The costs of wool, wages and upkeep, the yearly accounts, the chronicle and the epilogue.
- The advice and the alarms. Generated games check that the heel is never lost without a warning in
  time, that every trouble is named at a stop, that the remedy for a pile is one that's open, and that
  it's never a machine for hand-knitted socks.
- The game's balance. Whole games are played in several ways, and the tests check that the heel's
  share of the handwork grows with each set of machines, that machines need enough heel turners to pay,
  and that filling every order can reach £22,000.
- That Play waits half a second after the clock stops by itself, and that a held key is one press.
- That the ledger has a part year only when the story ended partway through one.
- What each question says, and that a save that can't be read is left alone until the player chooses.
- That every control can be reached in a small window, and that messages keep clear of the top bar.
- Saving, what each button does, and all that the page shows. Page tests read back its figures, piles
  and charts, and Tab to every tooltip.

referee.tests checks a tick's stitches, new pairs, sales, orders, costs and duties, and each press of
the mill's button, and games.tests has it watch every tick of generated games. Some begin in 1880, some
a season before a turning point such as a teacher's retirement or the loss of a step, and some are whole
games with a meddler, with orders or without, and some of those use the mill. Five tests there fail if
those games stop reaching what they're meant to.

A saved game is checked as it's read, against the claims that describe a single moment, such as the
count of socks and each apprentice's teacher. One that breaks them counts as one that can't be read.
The fifth years are checked one by one, but they're stored as one list, and are all lost if that's cut off.

## The code

site/src/rules has the game itself, with no vars or views, and workshop.stet is the place to start.
order_book.stet has the accepted orders, and orders.stet chooses which pairs to begin.
promises.stet says what a tick may do, and what the mill charges, in words that only the claims use.
site/src/game.stet holds the game in progress, and site/src/views draws it. site/src/presses.stet
notes when each press began.

The page uses Stet's look, icons, dialogs, toasts, tabs, tooltips, shortcuts and data table. It leaves
out extra/sortable, since the knitters have no order to change, and one press both posts and
apprentices them where dragging would need a board of its own. An offer isn't a dialog or a toast, since
it has to stand for a year while the game is played, and the open orders are at most two cards, so they
aren't a table. Stet has no part for charts, so those are drawn by hand.
