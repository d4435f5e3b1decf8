// A manager writes up one day after another, getting each wrong before she corrects it, and the
// book is compared with a plain model of what really happened. Each body of fish has figures of its
// own, so a reply that's carried over to other fish shows up.
import random
import time { Date }
import ./book { Book }
import ./doubt
import ./farm { Farm }
import ./old_replies
import ./questions { Question, Reply }
import ./reach
import ./samples { january }
import ./skarra { opening_farm }
import ./trail
import ./transfer { Grade, Reason }
import ./treatment { Treatment }

data PlainPen { count: Int = 0, grams: Int = 0, held_until: Date? = none }
data Fish { count: Int, weight: Int }

// `destinations` has a pen for each group, from the smallest fish up, and none for a harvest.
// `stocked` has the pens in which she'd find fish. `reason` is for any difference in the source
// pen. `follows` has the records that she's sure came before this move, and `found_later` before
// any fish that she found.
data Day {
  date: Date,
  source: Int,
  is_whole: Bool,
  destinations: List<Int>,
  stocked: List<Int>,
  reason: Reason,
  follows: List<Int>,
  found_later: List<Int>,
}

fn Day.is_harvest(self) -> Bool { @destinations.is_empty() }

fn Day.group(self, index: Int) -> Fish {
  mark = @source * 100 + @destinations.size * 10 + index
  Fish { count: 5000 + mark, weight: 3000 + mark }
}

fn Day.remainder(self) -> Fish {
  var mark = @source * 100 + @destinations.size * 20
  for index, pen in @destinations {
    if pen == @source { mark += 1 << index }
  }

  Fish { count: 9000 + mark, weight: 4000 + mark }
}

// The fish that she finds in a pen that the book has empty.
fn strays(pen: Int) -> Fish { Fish { count: 40 + pen, weight: 1500 + pen } }

fn strays_hold(pen: Int) -> Date? {
  if pen % 3 == 1 { january(20 + pen) } else { none }
}

// The hold on any extra fish that she finds in a source pen.
fn extras_hold(pen: Int) -> Date? {
  if pen % 4 == 0 { none } else { january(22 + pen) }
}

fn position(grade: Grade) -> Int {
  Grade.all.filter(it => it.groups == grade.groups).find(grade) else panic("it's among its own")
}

fn Day.reply_to(self, question: Question) -> Reply {
  match question {
    :date | :harvest_date => :date(@date)
    :harvest_count(_) => :count(@group(0).count)
    :harvest_weight(_) => :weight(@group(0).weight)
    :source => :pen(@source)
    :is_whole(_) => yes_if(@is_whole)
    :is_graded(_) => yes_if(@destinations.size > 1)
    :groups(_) => :groups(@destinations.size)
    :destination(lot) => :pen(@destinations[position(lot.grade)])
    :is_stocked(pen) => yes_if(@stocked.has(pen))
    :resident_count(pen) => :count(strays(pen).count)
    :resident_weight(pen) => :weight(strays(pen).weight)
    :are_residents_held(pen) => yes_if(strays_hold(pen) is not none)
    :resident_hold(pen) => :date(strays_hold(pen) else panic("she said that they had no hold"))
    :count(lot) => :count(@group(position(lot.grade)).count)
    :weight(lot) => :weight(@group(position(lot.grade)).weight)
    :held_pen(_, _, _) | :write_off(_) | :held_by_extras(_, _, _) | :exposed_pen(_, _, _) =>
      :acknowledged
    :doubted_harvest(_) => :acknowledged
    :dead(_) => :count(@source)
    :remainder_count(_) => :count(@remainder().count)
    :remainder_weight(_) => :weight(@remainder().weight)
    :pen_difference(_, _) => :reason(:unknown)
    :source_difference(_) => :reason(@reason)
    :are_extras_held(pen, _) => yes_if(extras_hold(pen) is not none)
    :extra_hold(pen, _) => :date(extras_hold(pen) else panic("she said that they had no hold"))
    :arrived_first(_, _, record) if @follows.has(record) => :no
    :found_first(_, _, record) if @found_later.has(record) => :no
    :arrived_first(_, pen, _) | :found_first(pen, _, _) => if pen % 2 == 0 {
      :yes
    } else {
      :not_sure
    }
    :signature => :name("Morag")
    else => panic("that question doesn't belong on this form")
  }
}

fn yes_if(is_so: Bool) -> Reply {
  if is_so { :yes } else { :no }
}

// She goes through the form from the top, and puts right what went where, and why. But she only
// gives a figure if the form has none, so the form has to notice that an old one no longer applies.
fn write_up(edit book: Book, day: Day) {
  if day.is_harvest() { book.answer(:harvest_date, :date(day.date)) }
  for _ in 0..100 {
    interview = book.interview(day.date)
    mistake = interview.steps.first_where(
      step => is_checked_again(step.prompt.question)
        and step.reply != day.reply_to(step.prompt.question)
    )

    question = if mistake is some(step) {
      step.prompt.question
    } else {
      :asking(prompt) = interview.next else return
      prompt.question
    }

    book.answer(question, day.reply_to(question))
  }

  panic("the form refused a true answer")
}

fn is_checked_again(question: Question) -> Bool {
  question is :source | :is_whole(_) | :is_graded(_) | :groups(_) | :destination(_) | :is_stocked(_)
    or question is :date | :source_difference(_) | :arrived_first(_, _, _) | :found_first(_, _, _)
}

fn plain(fish: Fish, held_until: Date?) -> PlainPen {
  PlainPen { count: fish.count, grams: fish.count * fish.weight, held_until }
}

fn hold_found_in_source(booked: PlainPen, day: Day) -> Date? {
  dead = day.source
  var found = dead + if day.is_whole { 0 } else { day.remainder().count }
  if day.is_harvest() { found += day.group(0).count }
  for index, pen in day.destinations {
    if pen != day.source { found += day.group(index).count }
  }

  has_extras = found > booked.count and day.reason is :unrecorded | :unknown
  if has_extras { extras_hold(day.source) } else { none }
}

fn source_hold(booked: PlainPen, day: Day) -> Date? {
  [booked.held_until, hold_found_in_source(booked, day)].filter_map(it => it).max()
}

fn pens_after(pens: [PlainPen], day: Day) -> List<PlainPen> {
  var after: List<PlainPen> = pens
  hold = source_hold(pens[day.source - 1], day)
  after[day.source - 1] = if day.is_whole { PlainPen {} } else { plain(day.remainder(), hold) }
  for index, pen in day.destinations {
    if pen == day.source { continue }

    var parts: List<PlainPen> = [plain(day.group(index), hold)]
    if day.stocked.has(pen) {
      booked = pens[pen - 1]
      parts.push(if booked.count > 0 { booked } else { plain(strays(pen), strays_hold(pen)) })
    }

    after[pen - 1] = PlainPen {
      count: parts.sum(it => it.count),
      grams: parts.sum(it => it.grams),
      held_until: parts.filter_map(it => it.held_until).max(),
    }
  }

  after
}

data PlainHarvest { number: Int, date: Date, dyes: List<Int>, doubted_by: List<Int> = [] }

// Each record dyes the fish that it takes with its number, and each night dyes every pen's fish
// with a color of their own. `dyes` has those in each pen, and `nights` every night's that met any
// fish. A treatment is a none among the `days`.
data Model {
  pens: List<PlainPen>,
  as_of: List<Date> = List.filled(8, january(1)),
  dyes: List<List<Int>> = List.filled(8, List<Int>()),
  nights: List<Int> = [],
  harvests: List<PlainHarvest> = [],
  days: List<Day?> = [],
}

fn night_dye(pen: Int, day: Int) -> Int { pen * 100 + day }

fn Model.pass_nights(edit self, pen: Int, until: Date) {
  for day in @as_of[pen - 1].day..until.day {
    if @pens[pen - 1].count == 0 { continue }
    @dyes[pen - 1].push(night_dye(pen, day))
    @nights.push(night_dye(pen, day))
  }

  if until > @as_of[pen - 1] { @as_of[pen - 1] = until }
}

fn Model.after(self, day: Day) -> Model {
  var morning = self
  for pen in day.destinations + [day.source] { morning.pass_nights(pen, day.date) }

  var evening = copy morning
  evening.move_fish(day, morning)
  if day.is_harvest() { evening.list_harvest(day, morning) }
  moved_until = evening.spread_found_holds(day, morning)
  if moved_until > day.date { evening.spread_moved_hold(day, moved_until, morning) }
  evening.days.push(day)
  evening
}

fn Day.receiving(self) -> List<Int> { @destinations.filter(pen => pen != @source) }

fn Model.next_number(self) -> Int { @days.size + 1 }

// The dyes of the fish that the next record takes from its pen.
fn Model.carried(self, day: Day) -> List<Int> { @dyes[day.source - 1] + [@next_number()] }

fn Model.move_fish(edit self, day: Day, morning: Model) {
  @pens = pens_after(morning.pens, day)
  if day.is_whole { @dyes[day.source - 1] = [] }
  for pen in day.receiving() {
    if not day.stocked.has(pen) { @dyes[pen - 1] = [] }
    @dyes[pen - 1].extend(morning.carried(day))
  }
}

// A harvest whose count turns up held fish puts itself in doubt.
fn Model.list_harvest(edit self, day: Day, morning: Model) {
  number = morning.next_number()
  is_clear = hold_found_in_source(morning.pens[day.source - 1], day) is none
  doubted_by: List<Int> = if is_clear { [] } else { [number] }
  @harvests.push(PlainHarvest { number, date: day.date, dyes: morning.carried(day), doubted_by })
}

// Held fish that she found may have left their pen in that day's earlier records, and so even be
// among the fish that she moved. Returns the day until which the moved fish are held.
fn Model.spread_found_holds(edit self, day: Day, morning: Model) -> Date {
  booked = morning.pens[day.source - 1]
  var found: List<(Int, Date?)> = [(day.source, hold_found_in_source(booked, day))]
  for pen in day.receiving() {
    if day.stocked.has(pen) and morning.pens[pen - 1].count == 0 {
      found.push((pen, strays_hold(pen)))
    }
  }

  var moved_until = source_hold(booked, day) else day.date
  for (through, hold) in found {
    theirs = hold else continue
    for number in morning.took_from(through, day.date) {
      if day.found_later.has(number) { continue }
      _ = hold_back(edit @pens, dyed_with(number, @dyes), theirs)
      _ = cast_doubt(edit @harvests, number, theirs, morning.next_number())
      if morning.carried(day).has(number) and theirs > moved_until { moved_until = theirs }
    }
  }

  moved_until
}

// The held fish that she moved may have left their new pens in that day's earlier records.
fn Model.spread_moved_hold(edit self, day: Day, until: Date, morning: Model) {
  (receiving, carried) = (day.receiving(), morning.carried(day))
  for through in receiving {
    var came_first = false
    for number in morning.took_from(through, day.date) {
      // She's asked if a yes would change anything now. If not, an earlier yes of hers counts.
      var held = copy @pens, doubted = copy @harvests
      dyed = dyed_with(number, morning.dyes).filter(pen => not (pen == day.source and day.is_whole))
      others = dyed.filter(pen => pen != day.source and not receiving.has(pen))
      has_delayed = hold_back(edit held, others, until)
      is_asked = cast_doubt(edit doubted, number, until, morning.next_number()) or has_delayed
      counts = if is_asked { not day.follows.has(number) } else { came_first }
      if not counts { continue }

      came_first = true
      @pens = held
      @harvests = doubted
      for pen in dyed { @dyes[pen - 1].extend(carried) }
      for at, harvest in morning.harvests {
        if harvest.dyes.has(number) { @harvests[at].dyes.extend(carried) }
      }
    }
  }
}

// Returns whether record `by` has put another harvest in doubt.
fn cast_doubt(edit harvests: List<PlainHarvest>, dye: Int, until: Date, by: Int) -> Bool {
  var is_news = false
  for edit it in harvests {
    if it.dyes.has(dye) and it.date < until and not it.doubted_by.has(by) {
      it.doubted_by.push(by)
      is_news = true
    }
  }

  is_news
}

// `follows` has the records whose fish she's sure left before it.
data Bath { date: Date, pen: Int, days: Int, follows: List<Int>, filed_on: Date }

fn Bath.has_run_out(self) -> Bool { @date.day + @days <= @filed_on.day }

// It's none if no fish were treated.
fn Model.after_bath(self, bath: Bath) -> Model? {
  // The rest of the month is only passed to see where that night's dye is.
  var dyed = copy self
  dyed.pass_nights(bath.pen, january(31))
  until = january(bath.date.day + bath.days)
  var treated = dyed.nights.filter(it => it == night_dye(bath.pen, bath.date.day))
  for number in @took_from(bath.pen, bath.date) {
    // Once it has run out, she's only asked if that decides a harvest's warning.
    is_asked = not bath.has_run_out()
      or @harvests.any(
        it => it.date < until and it.dyes.has(number) and not treated.any(dye => it.dyes.has(dye))
      )
    if not (is_asked and bath.follows.has(number)) { treated.push(number) }
  }

  if treated.is_empty() { return none }

  var after = self
  for dye in treated {
    _ = hold_back(edit after.pens, dyed_with(dye, dyed.dyes), until)
    _ = cast_doubt(edit after.harvests, dye, until, @next_number())
  }

  after.pass_nights(bath.pen, bath.date)
  after.days.push(none)
  after
}

// Returns false if the form refuses one of her answers.
fn write_up_bath(edit book: Book, bath: Bath) -> Bool {
  book.answer(:first_day, :date(bath.date))
  loop {
    interview = book.interview(bath.filed_on)
    :asking(prompt) = interview.next else return true
    if bath.has_run_out() and interview.replies.has(:temperature) {
      expect prompt.question is :signature | :doubted_harvest(_) | :treated_first(_, _)
    }

    reply: Reply = match prompt.question {
      :treated_pen => :pen(bath.pen)
      :treatment_kind => :treatment_kind(:lice_bath)
      :last_day(_) => :date(bath.date)
      :period(_) => :period(bath.days * 8 - 3)
      :temperature => :temperature(80)
      :treated_first(_, record) => if bath.follows.has(record) { :no } else { :not_sure }
      :signature => :name("Morag")
      else => :acknowledged
    }

    if interview.objection_to(reply) is not none { return false }
    book.answer(prompt.question, reply)
  }
}

// The numbers of the records that took fish from a pen on that date.
fn Model.took_from(self, pen: Int, date: Date) -> List<Int> {
  List
    .filled_by(@days.size, at => at + 1)
    .filter(number => @days[number - 1] is some(it) and it.source == pen and it.date == date)
}

fn dyed_with(dye: Int, dyes: [List<Int>]) -> List<Int> {
  List.filled_by(8, at => at + 1).filter(pen => dyes[pen - 1].has(dye))
}

// Returns whether any of them is now held for longer.
fn hold_back(edit pens: List<PlainPen>, numbers: [Int], until: Date) -> Bool {
  delayed = numbers.filter(pen => not (pens[pen - 1].held_until is some(own) and own >= until))
  for pen in delayed { pens[pen - 1].held_until = until }
  not delayed.is_empty()
}

fn pens_of(farm: Farm) -> List<PlainPen> {
  farm.pens.map(pen => PlainPen {
    count: pen.stock.count,
    grams: pen.stock.grams,
    held_until: pen.stock.hold?.until,
  })
}

// A day that could have happened. It usually has the same source and number of groups as `like`.
fn draw_day(pens: [PlainPen], date: Date, like: Day?, seed: u32) -> Day {
  var rng = random.new(seed), numbers = List.filled_by(8, at => at + 1)
  rng.shuffle(edit numbers)
  var source = numbers.first_where(pen => pens[pen - 1].count > 0) else panic("there are no fish")
  var groups = 1 + rng.below(4)
  if like is some(other) {
    if rng.below(4) > 0 { source = other.source }
    if rng.below(4) > 0 { groups = other.destinations.size }
  }

  is_whole = rng.below(4) == 0
  var destinations: List<Int> = numbers.filter(pen => pen != source)[..groups]
  if not is_whole { destinations[..rng.below(groups)].fill(source) }
  rng.shuffle(edit destinations)
  rng.shuffle(edit numbers)
  reason = Reason.all[rng.below(Reason.all.size)]
  follows = List.filled_by(3, _ => 1 + rng.below(8))
  found_later = List.filled_by(3, _ => 1 + rng.below(8))
  Day { date, source, is_whole, destinations, stocked: numbers[..5], reason, follows, found_later }
}

// She files a move for each of these dates, or later if one of its pens has a later entry.
fn compare_with_model(dates: [Date], seed: u32) {
  var rng = random.new(seed)
  var book = Book(opening_farm(january(1)))
  var model = Model { pens: pens_of(book.farm) }
  for at, date in dates {
    number = at + 1
    real = in_order(draw_day(model.pens, date, none, u32(rng.below(1_000_000))), model)
    mistaken = in_order(draw_day(model.pens, date, real, u32(rng.below(1_000_000))), model)
    write_up(edit book, mistaken)

    // Sometimes she only notices once it's filed.
    if rng.below(3) == 0 {
      expect book.file(mistaken.date) == number
      expect pens_of(book.farm) == model.after(mistaken).pens
      expect book.withdraw(number)
    }

    write_up(edit book, real)
    expect pens_of(book.farm) == model.pens
    expect book.file(real.date) == number
    model = model.after(real)
    expect pens_of(book.farm) == model.pens
    compare_trails(book, model)
    read_replies_back(book)
    file_again_later(book, real.date)
  }
}

// A hold may yet come to light on any record's fish, so the book has to know where they all are.
fn compare_trails(book: Book, model: Model) {
  for at in 0..book.records.size {
    gone = trail.taken_by(book.records, at)
    expect gone.pens == dyed_with(at + 1, model.dyes)
    expect gone.harvests.map(it => it.record).sorted()
      == model.harvests.filter(it => it.dyes.has(at + 1)).map(it => it.number)
  }
}

// Read back as an old book's would be, the latest record's answers lose no pen or harvest.
fn read_replies_back(book: Book) {
  some(:transfer(record)) = book.records.last() else return
  earlier = book.records[..book.records.size - 1]
  reached = reach.reached_by(record, earlier, old_replies.her_replies(record, earlier))
  expect record.pens_reached.all(it => reached.pens.has(it))
  expect record.harvests_reached.all(it => reached.harvests.has(it))
}

// Whenever she withdraws the latest record, its own answers file it again, with the same dates and
// figures. A treatment may have run out by then, which changes the pens that it lists.
fn file_again_later(book: Book, filed_on: Date) {
  number = book.records.size
  for days in [1, 91, 4000] {
    var again = copy book
    expect again.withdraw(number)
    expect again.file(filed_on.plus_days(days) else panic("it's in the calendar")) == number
    match (book.records[number - 1], again.records[number - 1]) {
      (:treatment(was), :treatment(now)) => {
        expect was == Treatment { ..now, changes: was.changes, filed_on }
      }
      (was, now) => { expect was == now }
    }
  }
}

fn in_order(take day: Day, model: Model) -> Day {
  for pen in day.destinations + [day.source] {
    if model.as_of[pen - 1] > day.date { day.date = model.as_of[pen - 1] }
  }

  day
}

test "whatever she first wrote, the book ends up with what really happened" {
  set_time_limit(120s)
  compare_with_model([3, 6, 9, 12].map(january), u32(each(0..40)))
}

test "in whatever order she files a day's moves, a pen is held if held fish may have reached it" {
  set_time_limit(120s)
  compare_with_model([3, 3, 3, 3, 3, 3, 4, 3].map(january), u32(each(0..60)))
}

// A transfer of one or two groups, or a harvest. Few fish turn up, so that some pens stay free.
fn draw_quiet_day(model: Model, date: Date, seed: u32) -> Day {
  var rng = random.new(seed), day = draw_day(model.pens, date, none, seed + 1)
  day.destinations.retain(pen => pen != day.source)
  day.destinations.truncate(1 + rng.below(2))
  if rng.below(3) > 0 {
    day.stocked = List.filled_by(8, at => at + 1).filter(pen => model.pens[pen - 1].count > 0)
  }

  is_free = (model.pens[day.source - 1].held_until else date) <= date
  is_last_pen = model.pens.count(it => it.count > 0) == 1
  if is_free and not is_last_pen and rng.below(2) == 0 { day.destinations.clear() }
  in_order(day, model)
}

// She files each bath `delay` days after giving it, and its hold lasts from one day to five.
fn compare_with_baths(delay: Int, seed: u32) {
  var rng = random.new(seed)

  // Pen 3's hold ends on 4 January, and Pen 6's on the 28th.
  var book = Book(opening_farm(january(1).plus_days(-31) else panic("it's in the calendar")))
  var model = Model { pens: pens_of(book.farm) }
  for today in [2, 3, 3, 3, 3, 3, 3, 4, 3, 3, 5, 5, 5, 5] {
    // A move or a harvest is the same record on whatever day it's filed, so long as its date has
    // come. `in_order` may put that after `today`, but never after the end of the month.
    var filed_on = january(31)
    if rng.below(4) == 0 {
      follows = List.filled_by(4, _ => 1 + rng.below(12))
      date = january(1 + rng.below(today))
      filed_on = january(date.day + delay)
      bath = Bath { date, pen: 1 + rng.below(8), days: 1 + rng.below(5), follows, filed_on }

      expected = model.after_bath(bath)
      expect write_up_bath(edit book, bath) == (expected is not none)
      model = expected else {
        book.discard_form()
        continue
      }
    } else {
      day = draw_quiet_day(model, january(today), u32(rng.below(1_000_000)))
      write_up(edit book, day)
      model = model.after(day)
    }

    expect book.file(filed_on) == model.days.size
    expect pens_of(book.farm) == model.pens
    expect model.harvests.map(it => doubt.doubted_by(book.records, it.number))
      == model.harvests.map(it => it.doubted_by)
    compare_trails(book, model)
    read_replies_back(book)
    file_again_later(book, filed_on)
  }
}

test "with harvests and late treatments too, the holds and the warnings are the model's" {
  set_time_limit(120s)
  compare_with_baths(0, u32(each(0..150)))
}

test "a treatment that has run out asks only about harvests, and its holds and warnings are the model's" {
  set_time_limit(120s)
  compare_with_baths(each(3, 5), u32(each(0..50)))
}
