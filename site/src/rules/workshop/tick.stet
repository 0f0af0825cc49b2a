// One tick of time, and the knitting, teaching and growing older that go on in it.
part of workshop

// Moves time on by one tick, unless the workshop's story is over.
pub fn Workshop.tick(edit self) {
  claim if old @outcome() is not none {
    identical(self, old self)
  } else {
    @now == old @now + 1
      and treats_skills_fairly(old @floor, old @crew, @crew, @now)
      and retires_on_time(old @crew, @crew, @now)
  }

  claim @floor.follows(old @floor, @now)
  claim loses_no_sock(old @floor, @floor, @crew, @machines, @now)
  claim treats_orders_fairly(old @floor, old @order_book, @order_book, @now)
  claim never uses Books.sell_pair except [Workshop.sell]
  claim never uses Market.add_pair except [Workshop.sell]
  claim never uses OrderBook.deliver except [Workshop.sell]
  claim never uses Books.pay except [Workshop.work, Workshop.close_season, Workshop.pay_forfeits]
  claim before Workshop.sell(_, design, _) { (old @floor).is_finishing(design) }

  if @outcome() is not none { return }
  @now += 1
  var news = List<News>()
  finished = @work(edit news)
  spec worked = self
  for sold, design in finished {
    invariant @books.sales() == worked.books.sales() + sold
    invariant treats_orders_fairly(old @floor, old @order_book, @order_book, old @now)

    @sell(design, edit news)
  }

  if @now % ticks_per_season == 0 { @close_season() }
  if @now % ticks_per_year == 0 {
    @pay_forfeits(edit news)
    @close_year(edit news)
  }

  for item in take news { @chronicle.push(Entry { tick: @now, news: item }) }
}

// One tick of knitting and teaching. Returns the designs of the pairs that were finished.
fn Workshop.work(edit self, edit news: List<News>) -> List<Design> {
  claim @now == old @now and @machines == old @machines and @order_book == old @order_book
  claim result.size == @floor.pairs_made - old @floor.pairs_made
  claim every design in result { (old @floor).is_finishing(design) }
  claim @books.sales() == old @books.sales() and @books.purse <= old @books.purse
  claim treats_skills_fairly(old @floor, old @crew, @crew, @now)
  claim retires_on_time(old @crew, @crew, @now)
  claim jobs.went_in_turn(old @floor, @floor, @crew, @machines)
  claim @floor.follows(old @floor, @now)
  claim loses_no_sock(old @floor, @floor, @crew, @machines, @now)

  finished = knit(edit @floor, edit @crew, edit @books, @machines, @now)
  spec knitted = @floor
  prove every _, held in old @floor.in_hand {
    knitted.holds_what_follows(held, @now) or held.step == :toe
  }

  teach(edit @crew, @now, edit news)
  prove if @now % ticks_per_season != 0 { treats_skills_fairly(old @floor, old @crew, @crew, @now) }
  if @now % ticks_per_season == 0 {
    grow_older(edit @crew, edit @floor, @now, edit news)
    prove treats_skills_fairly(old @floor, old @crew, @crew, @now)
  }

  unraveling.unravel_hopeless(edit @floor, edit @mix, @crew, @machines, @now)

  // Unraveling is the only way in which a sock has left the floor since the knitting.
  prove every sock: Sock {
    if knitted.holds(sock) {
      @floor.holds(sock) or is_beyond_saving(sock, @crew, @machines)
    }
  }

  // Jobs are shared out last, so that a sock that was put down in this tick keeps its turn.
  workable = workable_orders(@order_book, @crew, @machines, calendar.year_at(@now))
  @books.pay(:wool, wool_per_pair * new_pairs.fill(edit @floor, workable, finished, @mix, @now))

  // Nobody has been given a job so far, so every new one is one that share_out gives in turn.
  prove every worker, held in @floor.in_hand { (old @floor).is_at_job(worker, held) }
  jobs.share_out(edit @floor, @crew, @machines)

  finished
}

// Everyone who has a sock works on it. Returns the designs of the pairs that were finished.
fn knit(
  edit floor: Floor,
  edit crew: Crew,
  edit books: Books,
  machines: Machines,
  now: Size,
) -> List<Design> {
  proved require jobs.is_shared_out(floor, crew, machines)
  claim has_practiced(jobs.workers, old floor, old crew, crew, now)
  claim result.size == floor.pairs_made - old floor.pairs_made
  claim every design in result { (old floor).is_finishing(design) }
  claim books.sales() == old books.sales() and books.purse == old books.purse
  claim floor.follows(old floor, now) and floor.socks_begun == old floor.socks_begun
  claim every sock in old floor.waiting { floor.waiting.has(sock) }
  claim every worker, held in old floor.in_hand { floor.has_kept(worker, held, now) }
  claim every worker, held in floor.in_hand { (old floor).is_at_job(worker, held) }
  claim crew.has_gained_no_step(old crew) and crew.has_same_seats_as(old crew)
  claim if (old crew).has_able_teachers() { crew.has_able_teachers() }

  var finished = List<Design>()
  for at, worker in jobs.workers {
    invariant has_practiced(jobs.workers[..at], old floor, old crew, crew, now)
    invariant floor.follows(old floor, now) and floor.socks_begun == old floor.socks_begun
    invariant every sock in old floor.waiting { floor.waiting.has(sock) }
    invariant every other, held in old floor.in_hand { floor.has_kept(other, held, now) }
    invariant every other in jobs.workers[at..] {
      floor.in_hand.get(other) == old floor.in_hand.get(other)
    }

    step = floor.in_hand.get(worker)?.step else continue
    stitches = jobs.stitches_per_tick(crew, machines, worker, step)
    if floor.work(worker, stitches, now) is some(pair) { finished.push(pair.left.design) }
    if worker is :knitter(chair) {
      crew.practice(chair, step, now)
      books.note_handwork(step)
    }
  }

  finished
}

fn teach(edit crew: Crew, now: Size, edit news: List<News>) {
  proved require crew.has_able_teachers()
  claim crew.has_gained_no_step(old crew)
  claim crew.has_able_teachers() and crew.has_just_taught(now)
  claim has_had_lessons(chair_count, old crew, crew, now)

  for chair in 0..chair_count {
    invariant has_had_lessons(chair, old crew, crew, now)

    crew.give_lesson(chair, now, edit news)
  }
}

// Skills fade, and anyone who retires leaves their sock on the pile.
fn grow_older(edit crew: Crew, edit floor: Floor, now: Size, edit news: List<News>) {
  proved require crew.has_able_teachers() and crew.has_just_taught(now)
  claim crew.has_able_teachers()
  claim has_grown_older(chair_count, old crew, crew, now)
  claim floor.has_same_socks_as(old floor)
  claim every worker, held in floor.in_hand { old floor.in_hand.get(worker) == held }
  claim crew.has_gained_no_step(old crew)

  crew.pass_season(now, edit news)
  for chair in 0..chair_count {
    invariant has_grown_older(chair, old crew, crew, now)

    person = copy crew.knitters[chair].person
    crew.retire_if_due(chair, now, edit news)
    if crew.knitters[chair].person != person { floor.put_down(:knitter(chair)) }
  }
}

// The open orders whose socks can still be made, apart from any that falls due in this very tick.
fn workable_orders(book: OrderBook, crew: Crew, machines: Machines, year: Int) -> List<Order> {
  book.orders.filter(order => {
    order.is_open()
      and not order.is_overdue(year)
      and jobs.missing_steps(crew, machines, order.customer.design()).is_empty()
  })
}
