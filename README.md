# Who Turns the Heel

A game about a village sock workshop, from 1880 to 1930. Each machine that you buy makes the
handwork that's left matter more, and no machine can turn a heel. Reach 1930 with money in the purse
and someone who still can. A whole game takes 13 minutes at ordinary speed.

- **Press Play,** or P. The keys 1, 2 and 3 set the speed. The clock stops by itself for trouble.
- **Buy machines** at the cuff, leg and toe benches, and watch where the socks heap up next.
- **Press a knitter's skill** to keep them to that step, or to apprentice them if they don't know it.
  Press it again to free them.
- **Choose how many socks are fancy** at the market.

The game is saved in the browser each season. Nothing in it is random.

It's written in Stet, whose pages are experimental, and it has only been tried in Chromium.

    stet run --watch    # serves it at http://127.0.0.1:8080, and needs Node 22.15 or later
    stet prove          # proves the claims
    stet test           # runs the tests, some of which need Chromium
    stet release        # writes the site to site/dist

## Where the brief was silent

- A knitter who's posted to a step isn't free for other steps, and waits if its pile is empty. When
  several want the same sock, a posted knitter comes first, then a machine, then a free knitter.
- Socks match if they have the same style and the same yarn.
- The workshop keeps up to 48 socks under way, and buys wool for a pair whenever there's room.
- A teacher has one apprentice at a time, and knits at half speed. Lessons that are interrupted still
  count, and another teacher takes over from one who retires, if any is available.
- An heir arrives as a beginner at whatever their parent still knew, and at the foot if anyone knows
  it. Nobody arrives knowing the heel.
- If nobody and no machine can knit a fancy leg, the fancy socks that still need one are unraveled.
- The story ends early if the heel or the foot is lost, or if the workshop owes over £250. You can
  then go back to one of the last few fifth years.
- Two tabs share one game. A tab stops its clock when the other saves.

## The rules, and how they're kept

These are proved, for every call that returns.

| Rule | Where, in site/src/rules |
|-|-|
| A sock begins at the cuff, and moves on one step at a time, just when that step's stitches are done. | sock.stet |
| A pair is two finished socks of the same design, and no two that match are left on the line. | floor.stet |
| Every sock that was begun is counted as waiting, in hand, on the line, paired or unraveled. | floor.stet |
| A worker who's offered a job takes the longest waiting one that they can do. | floor.stet, jobs.stet |
| After every tick and every decision, nobody holds a sock whose step they don't know, no machine holds a heel, and no free knitter is idle while a job that they know is waiting. | jobs.stet, workshop.stet |
| A knitter learns a step only as the apprentice of someone who knows it. An heir may bring one from home, but never the heel. | crew.stet |
| Once nobody knows a step, nothing that happens in that workshop brings it back. | crew.stet, workshop.stet |
| Practice raises a known skill until it's mastered, a season lowers just the skills that have gone unused, and more skill is never slower. | skill.stet |
| More machines, or more socks on the stalls, never raise a price, and a pair always fetches at least £1. | market.stet |
| The purse is what it began with plus every year's profit, and buying a machine never overdraws it. | books.stet, workshop.stet |

These are only tested.

- That a tick puts those parts together rightly: that jobs are only handed out by such offers, that
  each pair is sold once at the price shown, and that the right skills are practiced and faded.
- That machines and sales do lower prices, and by how much.
- Retirements, the choice of teachers, wages, the advice and the endings.
- The game's balance. Whole games are played in several ways, and the tests check that the heel's
  share of the handwork grows with each set of machines, and that machines need enough heel turners to pay.
- Saving, and all that the page shows. Page tests read back its figures, piles and charts.

## The code

site/src/rules has the game itself, with no vars or views, and workshop.stet is the place to start.
site/src/game.stet holds the game in progress, and site/src/views draws it.

The page uses Stet's look, icons, dialogs, toasts, tabs, tooltips, shortcuts and data table. It leaves
out extra/sortable, since the knitters have no order to change, and one press both posts and
apprentices them where dragging would need a board of its own. Stet has no part for charts, so those
are drawn by hand.
