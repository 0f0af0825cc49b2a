// All that the player can do to the workshop.
part of workshop

pub fn Workshop.can_make_fancy(self) -> Bool { jobs.can_knit_fancy_legs(@crew, @machines) }

pub fn Workshop.set_mix(edit self, mix: Mix) {
  if @can_make_fancy() { @mix = mix }
}

pub fn Workshop.set_free(edit self, chair: Chair) {
  claim @crew.knitters[chair].duty == :free and @crew.differs_only_at(old @crew, chair)

  @crew.set_free(chair)
  jobs.share_out(edit @floor, @crew, @machines)
}

// Posts a knitter to a step that they know, or apprentices them to one that they don't.
pub fn Workshop.assign(edit self, chair: Chair, step: Step) fails crew.Obstacle {
  spec knows_step = (old @crew).skill(chair, step).level > 0
  claim succeeds == (knows_step or (old @crew).could_learn(chair, step))
  claim if succeeds and knows_step { @crew.knitters[chair].duty == :posted(step) }
  claim if succeeds and not knows_step {
    @crew.knitters[chair].lesson() is some(lesson)
      and lesson.step == step
      and (old @crew).is_best_teacher(lesson.teacher, chair, step)
  }

  claim if fails { identical(self, old self) } else { @crew.differs_only_at(old @crew, chair) }

  if @crew.knitters[chair].knows(step) {
    @crew.post(chair, step)
  } else {
    @crew.apprentice(chair, step)
  }

  jobs.share_out(edit @floor, @crew, @machines)
}

pub fn Workshop.can_buy(self, model: Model) -> Bool {
  @outcome() is none and model.first_sold <= @year() and model.price <= @books.purse
}

// Buys the next machine for a step, if it's on sale, the purse allows and the story isn't over.
pub fn Workshop.buy(edit self, step: Step) {
  // The bank lends for wages and wool, and never for machines.
  claim @books.purse >= min(0, old @books.purse)
  claim if machines.find(step, old @machines.mark(step) + 1) is some(model)
      and old @outcome() is none
      and model.first_sold <= @year()
      and model.price <= old @books.purse {
    @machines.mark(step) == old @machines.mark(step) + 1
      and @books.purse == old @books.purse - model.price
  } else {
    identical(self, old self)
  }

  claim every other: Step {
    other == step or @machines.mark(other) == old @machines.mark(other)
  }

  model = copy (@machines.next_for(step) else return)
  if not @can_buy(model) { return }
  @books.pay(:machines, model.price)
  @machines.install(model)
  @chronicle.push(Entry { tick: @now, news: :bought(step, model.mark) })
  jobs.share_out(edit @floor, @crew, @machines)
}

// Takes a customer's order, unless there's a reason to refuse it.
pub fn Workshop.accept(edit self, customer: Customer) {
  claim if old @refusal(customer) is none {
    @order_book.orders == old @order_book.orders + [Order { customer }]
  } else {
    identical(self, old self)
  }

  claim identical(self, Workshop { ..old self, order_book: @order_book, chronicle: @chronicle })

  if @refusal(customer) is not none { return }
  @order_book.add(customer)
  @chronicle.push(Entry { tick: @now, news: :accepted(customer) })
}

// Pays the mill to deliver a batch of a customer's order, unless there's a reason to refuse.
pub fn Workshop.send_to_mill(edit self, customer: Customer) {
  // It never brings money in, and never puts the workshop in debt, or deeper in it.
  claim min(0, old @books.purse) <= @books.purse <= old @books.purse

  // The mill's machines never knit for a hand-knitted order, and a closed order never changes.
  claim every at, was in old @order_book.orders {
    if was.customer.is_hand_knitted or not was.is_open() { @order_book.orders[at] == was }
  }

  claim if old @mill_refusal(customer) is none and old @order_book.find(customer) is some(was) {
    @order_book.has_had_from_mill(old @order_book, customer, mill_pairs(was))
      and @books.has_paid_mill(old @books, mill_cost(was))
  } else {
    identical(self, old self)
  }

  claim identical(self, Workshop {
    ..old self,
    books: @books,
    order_book: @order_book,
    chronicle: @chronicle,
  })

  order = copy (@order_book.find(customer) else return)
  if @mill_refusal(customer) is not none { return }
  @books.pay(:mill, order.batch_cost())
  if @order_book.deliver_from_mill(customer).is_filled() {
    @chronicle.push(Entry { tick: @now, news: :filled(customer) })
  }
}
