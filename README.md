# Who Turns the Heel

This is a game about a village sock workshop, from 1880 to 1930. Each machine that you buy makes the
handwork that's left matter more, and no machine can turn a heel. Keep the workshop open until 1930,
with someone who can still turn one. A whole game takes 13 minutes at ordinary speed, and nothing in it
is random.

## Playing

Run this, which needs Node 22.15 or later, and open http://127.0.0.1:8080.

    stet run --watch

1. Press **Buy treadle ribber** at the Cuff bench. The purse falls from £120 to £20.
2. Press **Heel** under Polly Thwaite. Her card says "Taught by Martha".
3. Press **Play**. After 16 seconds it's Spring 1881, and the page says "The clock has stopped for an
   offer: 6 pairs of plain moss." The purse is £2, Polly's heel is "50% learned", and 16 socks are
   waiting at the heel.

From there, buy machines at the cuff, leg and toe benches, and watch where the socks heap up next. Press
a knitter's skill to post them to that step, or to apprentice them if they don't know it, and press it
again to free them. At the market, choose the *mix*, which is how many socks are fancy. Accept a
customer's offer or let it lapse, and send pairs to the mill if an order falls behind. Each of those
presses is a *decision*. The key P plays or pauses, and 1, 2 and 3 set the speed.

## The rules

Each subject gives the rules that are proved, and then those that are only tested. The proofs take the
calendar and the game's tables as given, such as the stitches in a step, the machines' prices, the eras,
the customers' terms and the years of retirement. They don't rule out a crash, as from a number so large
that it overflows.

Time passes in *ticks*, 100 to a season. A sock's *design* is its style, its yarn and whether it's
hand-knitted.

### Socks

These are proved.

- A sock begins at the cuff, and moves on one step at a time, just when that step's stitches are done.
  Its wait counts from the tick at which it reached its step.
- Only a sock that's in hand is worked on, and it goes on by at most one step in a tick. It never changes
  its design, or loses stitches or its place in the queue partway through a step. No decision changes it.
- A pair is two finished socks of the same design, and no two that match are left on the line.
- Every sock that was begun is counted as waiting, in hand, on the line, paired or unraveled.
- Until work on its toe begins, a sock is only unraveled if it's *hopeless*. That means that it needs a
  fancy leg that nobody and no machine can knit, or is hand-knitted and needs a step that nobody knows.

These are only tested.

- From the toe on too, only a hopeless sock is unraveled.
- Hopeless socks do get unraveled. A fancy one goes once it's on a pile, and a hand-knitted one at once,
  even from someone's hands. Its order stays open, and a finished match stays on the line.
- The workshop keeps up to 48 socks under way, and buys wool for a matching pair whenever there's room.
  That pair follows the mix, unless an order needs it.

### Jobs

These are proved.

- A free knitter can do any step that they know, and an apprentice none. A posted knitter does just their
  own step, and waits if its pile is empty.
- A machine does its own step once it's bought. It never works on a heel, a foot or a hand-knitted sock,
  and only the last frame can knit a fancy leg.
- After every tick and every decision, everyone who holds a sock can do it, and nobody is idle while one
  that they can do is waiting.
- A worker takes the longest waiting job that they can do. Posted knitters choose first, then machines,
  then free knitters.

How many stitches a worker adds in a tick is only tested. So is the rule that a retiring knitter's sock
goes back to the pile, and not straight to their heir.

### Skills, apprentices and heirs

These are proved.

- A tick raises the skill that a knitter is using, until it's mastered. A season's end takes two points
  from every skill that hasn't been used or taught for half a year, and from no other. More skill is
  never slower.
- Every apprentice has a teacher who still has the skill, has no other apprentice and isn't one too. A
  knitter can be apprenticed just when there's such a teacher and they aren't teaching anyone, and they
  get the most skilled one.
- A knitter learns a step only as an apprentice, at the tick that completes their lessons. Once nobody
  knows a step, nothing that happens in that workshop brings it back.
- Posting, apprenticing or freeing a knitter changes nobody else's duty, and no other decision changes
  anyone's.
- A chair goes to the next generation in the year that its knitter retires, and at no other time.
- At the cuff, leg and toe, an heir arrives with their parent's level, and at the foot with the best in
  the workshop, the parent's included, but never with more than 30. Those skills are fresh. Nobody
  arrives knowing the heel.

These are only tested, as is how fast practice tells.

- A teacher knits at half speed. Lessons that are interrupted still count, and finishing them gives 30.
- When a teacher retires, another takes over if any is available. A tick changes no duty without a reason.
- An heir's levels are taken after that season's fading, and the rest of that tick leaves them alone.

### Machines, prices and money

These are proved.

- A machine arrives only by being bought, just when it's on sale, the purse can pay for it and the story
  isn't over.
- There's one sale for each pair, in the tick that finishes it, and nothing else brings money in. If an
  open order matches the pair, it goes to that one order, at the order's price, and leaves the stalls
  alone. Otherwise it goes to the stalls, at the market's price at that moment.
- More machines, or more socks on the stalls, never raise a price, and a pair always fetches at least £1.
  With no mills or machines, 80 plain pairs or 20 fancy ones halve their price.
- Each machine that's bought lowers the plain price as two more pairs on the stalls would. Only the last
  frame does that to the fancy price.
- The purse is the £120 that it began with, plus every year's profit. Once the story has ended, the
  profits in the ledger account for it exactly.

The proofs on sales, orders and hand-knitting share a gap. It's only tested that a sale is booked as the
very pair that was finished, and that an order's socks have the design that its customer asked for. So
the proofs alone wouldn't stop a machine-made pair from going to a hand-knitted order.

How the mills and the demand move prices is only tested, as are the clearing of the stalls, the costs of
wool, wages and upkeep, the yearly accounts and these rules.

- On the stalls, hand-knitted socks count as fancy.
- A delivery to an order counts in the ledger's pairs and takings, and shows among the last pairs sold,
  marked as an order's.
- When the story ends partway through a year, and only then, the ledger has a row that's marked as a part
  year, and the purse's chart ends at the last purse. The other two charts and "Last year's profit" keep
  to whole years.

### Offers and orders

Ten customers each make one offer, and site/src/rules/customers.stet has their terms. An open order is
*short* while its deliveries, the mill's included, plus the matching socks under way or on the line, come
to fewer pairs than it asks.

These are proved.

- An offer can be accepted once, at any time in its year, just when the story isn't over and the workshop
  can make such socks. That takes a knitter or a machine that can do each step, whoever is posted where.
  A refusal's reason is true, and has every step that's in the way.
- Accepting is final, since no other decision changes an order, apart from sending to the mill.
- An order takes only matching pairs, only while it's open, and never more than it asked. Once it's closed
  it never changes, and the workshop's deliveries, the mill's and its forfeited pairs add up to exactly
  what it asked.
- An order closes with its last pair, or else when its due year is over. Each missing pair then costs its
  price. It forfeits nothing before that, even if the story ends.
- Of the short orders that have been found to be workable, a new pair is for the one that's due soonest.

These are only tested.

- Finding those orders leaves out just the ones that can no longer be made, or that fall due at that very
  moment. An order's pair takes the place and the turn of the one that the mix would have given.
- Every missed order is charged, even if the story ends at that very moment. The forfeit comes after that
  moment's deliveries, and goes in the due year's row of the ledger. The chronicle dates it to the
  spring after, as that's when the order closes.
- An offer shows how many pairs are under way, both in all and of its own kind.

### The mill

These are proved.

- Pairs go to the mill just when the order is open, it's 1887 or later, the story isn't over, the purse
  can pay for the whole batch, and the order isn't hand-knitted, as the Hall's, Bond Street's and the
  Prince's tailor's are. The style, the yarn and what the workshop knows or owns don't matter.
- A refusal's reason is true, and a refusal changes nothing.
- A batch is five pairs, or all that are missing if that's fewer. They're delivered at once, to that one
  order, and can fill it. No pair comes from the mill in any other way.
- Each costs half the order's price, which is booked as paid to the mill. The workshop's own pairs,
  takings, stalls and socks don't change.
- Sending can empty the purse, but never brings money in, and never puts the workshop in debt, or deeper
  in it.

These are only tested.

- Of several reasons to refuse, the page gives the one that lasts longest: the story's end, then
  hand-knitting, then that there's no mill yet, then the purse.
- An open order's button sends a batch without asking again. The order shows how many pairs came from the
  mill, and the payment goes in the ledger's Mill column, in its own year's row.
- A batch isn't in the chronicle unless it fills the order, and the mill's pairs aren't in what the
  chronicle says that the order brought in.

### The clock, its stops and the advice

It's a *trouble* if the heel will retire within four years with no successor, if the knitter whom it
depends on is forgetting it, if nobody will take a waiting sock, or if the debt is over £83.

These are proved.

- Of the troubles that are found at a season's end, those that are due a stop are all picked out to be
  named, and they alone count as told.
- No control accepts an order without passing the check of half a second that's described below.

The rest is only tested. That includes finding the troubles, stopping the clock and showing their words,
and that the check of half a second is right and is given the right times.

- The clock stops by itself as an offer arrives, at a season's end when a trouble is due a stop, as an
  open order's last winter begins, and when another tab saves.
- A trouble is due a stop at first, again every year and a half while it lasts, and sooner if one other
  than debt was mended and comes back. Once the heel can't be saved, the clock stops for no trouble.
- A stop names every trouble that's due one, and for debt it gives the bank's limit. The advice says what
  to do about the most pressing, and names the rest below it, until the next decision or the next
  season's end. A game that has just been opened names every trouble that it has.
- The stop for a last winter comes even if the mill can't help, or the socks under way would fill the
  order in time. The page gives the missing pairs and the forfeit, and the order goes on giving them all
  that winter.
- After the clock stops by itself, only a press that begins at least half a second later starts it. After
  your own Pause, Play works at once. A held key is one press.
- Accept doesn't ask again, but it does nothing unless that same offer had been on the page for half a
  second when the press began, whether by mouse, finger or key. An offer that's there when the page opens
  needs no wait, but one that comes by going back, or from another tab, does.
- The heel is never lost without a warning in time, and the advice's remedy for a pile is one that's open.
- The advice suggests no machine for a pile that has any hand-knitted sock in it. It may for a pile that
  has none, even a first machine during a hand-knitted order. When no pile is holding things up, it
  suggests a first machine only if no hand-knitted socks are under way or on order. It doesn't suggest
  fewer fancy socks while an order calls for them.

### The ending

It's proved that the story ends just when the heel or the foot is lost, the debt is over £250, or it's
1930, and that time then stops. The chronicle and the ending's words are only tested.

- A workshop that reaches 1930 in debt has lasted, since the bank hasn't shut it, and the ending says how
  much it owes. Lasting with £22,000 or more is "By royal appointment".
- If the bank shuts the workshop at the moment of a forfeit, and wouldn't have without it, the ending
  names the order and the sum.

### Saves and fifth years

The game is saved in the browser each season, and a copy is kept from every *fifth year*.

It's proved that "Start again" and "Go back" erase no game and no fifth year until the player has said
yes to a question, or has chosen what replaces a save that can't be read.

These are only tested, since nothing is proved about what an ordinary save writes.

- No other control erases or replaces a game or a fifth year.
- Once the story has ended, you can go back to one of the last few fifth years, which erases those after it.
- Both questions say what will be lost. Declining, or pressing Escape, changes nothing and leaves the
  ending open.
- Older saves and fifth years still open. Those from before orders have nothing accepted, and those from
  before the mill took any have nothing from it.
- A save is checked as it's read, against the claims that describe a single moment, such as the count of
  socks and each apprentice's teacher. One that breaks them can't be read. The fifth years are checked
  one by one, but they're stored as one list, and are all lost if that's cut off.
- If the save can't be read, the page says so. The player can start afresh, or go on from the latest
  fifth year that can be read, if there is one. Until they choose, the clock doesn't run and nothing
  that's stored is overwritten. A first visit gets no such message.
- Two tabs share one game. When one saves, the other withdraws any question. A tab that still has the game
  open saves it as usual, which mends a save that can't be read.

### The page

What each button does, and all that the page shows, is only tested.

- Every control can be reached in any window down to 640×300, or 320×568 upright, and no message covers
  the date, the purse or the clock's controls.
- Offers and open orders lie along the foot of the window. They take less than half its height, and scroll
  if they need more.

## Working on it

The game is written in Stet, whose pages are experimental, and it has only been tried in Chromium.

    stet prove      # proves the claims
    stet test       # runs the tests, some of which need Chromium
    stet release    # writes the site to site/dist

**The rules** are in site/src/rules, which has no vars or views. Start at workshop.stet, and then its
parts in workshop/, which have the decisions, the questions about orders, the tick, selling, and the
closing of a season. promises.stet says what a tick may do, and what the mill and a forfeit cost, in
words that only the claims use. It repeats the code on purpose, as referee.tests does, so keep them apart.

**The page** is in site/src. game.stet holds the game in progress, clock.stet drives it, saves.stet stores
it, and views/ draws it. presses.stet keeps the half-second wait.

It uses Stet's look, icons, dialogs, toasts, tabs, tooltips, shortcuts and data table. It leaves out
extra/sortable, since the knitters have no order to change, and one press both posts and apprentices them
where dragging would need a board of its own. An offer isn't a dialog or a toast, since it has to stand
for a year while the game is played, and the open orders are at most two cards, so they aren't a table.
Stet has no part for charts, so those are drawn by hand.

**The tests** go beyond single cases in these ways.

- referee.tests checks a tick's stitches, new pairs, sales, orders, costs and duties, and each press of
  the mill's button. games.tests has it watch generated games, which begin in 1880 or a season before a
  turning point, or are whole games with a meddler, with or without orders and the mill. Five tests there
  fail if those games stop reaching what they're meant to. Other generated games check the advice and the
  stops.
- recorded_games.tests compares the socks, skills and purse of eight games, season by season, with older
  records. Four accept nothing, and were recorded before there were orders. Four have orders but send
  nothing to the mill, and were recorded before it took any.
- Whole games check the balance: the heel's share of the handwork grows with each set of machines,
  machines need enough heel turners to pay, and filling every order can reach £22,000.
- Page tests read back the figures, piles and charts, and Tab to every tooltip.

Look in these files before you write a test helper.

| File | What it has |
|-|-|
| rules/players.tests | Ways of playing |
| rules/samples.tests | Ready-made workshops |
| rules/forging.tests | Workshops made by altering a save |
| rules/names.tests | The chairs, by their knitters' names |
| playing.tests | Opening the page on a game, and playing it |
| pressing.tests | Pressing a button just as the page changes |
| measuring.tests | Where things are in the window |
