// Runs the server beside a book kept by hand, which follows NOTES.md and shares no code with it.
import calls
import random
import server/scenarios { TestClient, kill, start, wait }
import ./jewelers
import ./main { play }
import ./overview { Scope }
import ./parcels
import ./trail
import ./testing/requests {
  add_jeweler, as_it_is, correct_bought, correct_part, lend_parcel, move_due_date, passing,
  record_part, reopen_parcel, set_limits, settle_parcel, strike_out_part, void_parcel,
}
import ./testing/team { Team, new_team }

const paper_limits: List<Int> = [100, 150, 200]

type Person = asha | vikram | manager
type Fate = out | voided | settled(day: Int, bought: Int)

data Slip { day: Int, bought: Int, returned: Int, is_struck_out: Bool = false }

// Each date is a day in March.
data Line {
  number: Int,
  shop: Int,
  lender: Person,
  value: Int,
  lent_on: Int,
  due: Int,
  fate: Fate = :out,
  slips: List<Slip> = [],  // one for each part
  came_from: Int? = none,
  deeds: List<Deed> = [],
}

fn Line.parts(self) -> List<Slip> { @slips.filter(slip => not slip.is_struck_out) }

// What the parts have left for the settlement.
fn Line.rest(self) -> Int { @value - @parts().sum(slip => slip.bought + slip.returned) }

fn Line.bought(self) -> Int {
  @parts().sum(slip => slip.bought) + if @fate is :settled(_, bought) { bought } else { 0 }
}

// `recorded` has the numbers of the settled parcels, in the order that they were written down.
data PaperBook { today: Int = 1, lines: List<Line> = [], recorded: List<Int> = [] }

type Deed =
  | settle(day: Int, bought: Int)
  | void
  | move_due(Int)
  | correct(bought: Int)
  | reopen
  | part(day: Int, bought: Int, returned: Int)
  | correct_part(slip: Int, bought: Int, returned: Int)
  | strike_out(slip: Int)

data Tally { rung: Int, held: Int, room: Int, is_ready: Bool }

// A shop's settled parcels, in the order that they count.
fn PaperBook.settled(self, shop: Int) -> List<Line> {
  var in_order = List<Line>()
  for day in 1..=@today {
    for number in @recorded {
      line = @lines[number - 1]
      :settled(settled_on, _) = line.fate else panic("only settlements are recorded")
      if line.shop == shop and settled_on == day { in_order.push(line) }
    }
  }

  in_order
}

fn PaperBook.tally(self, shop: Int) -> Tally {
  var rung = 1, has_earned_more = false
  for line in @settled(shop) {
    :settled(day, _) = line.fate else never
    if day > line.due {
      rung = max(rung - 1, 1)
      has_earned_more = false
    } else if line.bought() > 0 {
      rung = min(rung + 1, paper_limits.size)
      has_earned_more = true
    }
  }

  theirs = @lines.filter(line => line.shop == shop and line.fate != :voided)
  out = theirs.filter(line => line.fate == :out)
  held = out.sum(line => line.rest())
  room = if out.any(line => line.due < @today) { 0 } else { max(paper_limits[rung - 1] - held, 0) }
  Tally { rung, held, room, is_ready: has_earned_more and room > theirs[theirs.size - 1].value }
}

// This, `apply` and `pass_on` return false for what has to be refused.
fn PaperBook.lend(edit self, lender: Person, shop: Int, value: Int, due: Int) -> Bool {
  if due < @today or value > @tally(shop).room { return false }
  @lines.push(Line { number: @lines.size + 1, shop, lender, value, lent_on: @today, due })
  true
}

fn PaperBook.apply(edit self, who: Person, number: Int, deed: Deed) -> Bool {
  edit line = @lines[number - 1]
  (is_manager, is_lender) = (who == :manager, who == line.lender)
  is_allowed = match (deed, line.fate) {
    (:settle(day, _), :out) =>
      may_date(who, line, day, @today) and line.parts().all(slip => slip.day <= day)
    (:part(day, bought, returned), :out) =>
      may_date(who, line, day, @today) and 0 < bought + returned < line.rest()
    (:correct_part(slip, bought, returned), _) => is_manager
      and line.slips.get(slip - 1) is some(was)
      and not was.is_struck_out
      and bought + returned == was.bought + was.returned
      and bought != was.bought
    (:strike_out(slip), :out) => is_manager and line.slips.get(slip - 1)?.is_struck_out == false
    (:void, :out) =>
      (is_manager or (is_lender and line.lent_on == @today)) and line.parts().is_empty()
    (:move_due(due), :out) => is_manager and due >= @today and due != line.due
    (:correct(bought), :settled(_, was)) => is_manager and bought != was
    (:reopen, :settled(_, _)) => is_manager
    else => false
  }

  if not is_allowed { return false }
  line.deeds.push(deed)
  match deed {
    :settle(day, bought) => {
      line.fate = :settled(day, bought)
      @recorded.push(number)
    }
    :part(day, bought, returned) => line.slips.push(Slip { day, bought, returned })
    :correct_part(slip, bought, returned) => line.slips[slip - 1] = Slip {
      ..line.slips[slip - 1],
      bought,
      returned,
    }
    :strike_out(slip) => line.slips[slip - 1].is_struck_out = true
    :void => line.fate = :voided
    :move_due(due) => line.due = due
    :correct(bought) => if line.fate is :settled(day, _) { line.fate = :settled(day, bought) }
    :reopen => {
      line.fate = :out
      @recorded.retain(other => other != number)
    }
  }

  true
}

// It's a settlement and then a loan, written on a spare copy until both are known to be allowed.
fn PaperBook.pass_on(
  edit self,
  who: Person,
  number: Int,
  day: Int,
  bought: Int,
  shop: Int,
  due: Int,
) -> Bool {
  returned = @lines[number - 1].rest() - bought
  if returned == 0 or day < @today or shop == @lines[number - 1].shop { return false }
  var spare = copy self
  if not spare.apply(who, number, :settle(day, bought)) { return false }
  if not spare.lend(who, shop, returned, due) { return false }
  spare.lines[@lines.size].came_from = number
  self = spare
  true
}

fn may_date(who: Person, line: Line, day: Int, today: Int) -> Bool {
  if who == :manager { line.lent_on <= day <= today } else { who == line.lender and day == today }
}

fn send_deed(client: TestClient, number: Int, deed: Deed) {
  match deed {
    :settle(day, bought) => _ = settle_parcel(client, number, bought, day)
    :part(day, bought, returned) => record_part(client, number, bought, returned, day: day)
    :correct_part(slip, bought, returned) => correct_part(client, number, slip, bought, returned)
    :strike_out(slip) => strike_out_part(client, number, slip)
    :void => void_parcel(client, number)
    :move_due(due) => move_due_date(client, number, due)
    :correct(bought) => correct_bought(client, number, bought)
    :reopen => reopen_parcel(client, number)
  }
}

// A refusal has to be the mutation's own, and not a broken rule's 500.
fn is_accepted(call: fn() fails calls.CallError) -> Bool {
  call() catch refusal {
    expect refusal.kind is :invalid | :forbidden
    return false
  }

  true
}

fn expect_same_screens(book: PaperBook, client: TestClient, who: Person, shops: [Text]) {
  for shop, id in shops {
    record = client.send(Server.jewelers.one(id))
    row = record.jeweler
    expect Tally { rung: row.rung, held: row.held, room: row.room, is_ready: row.mark == :ready }
      == book.tally(shop)

    expect row.bought == book.lines.filter(line => line.shop == shop).sum(line => line.bought())

    settled = record.past.reversed().filter_map(past => {
      (past.parcel.number, Int(try past.parcel.settled_on?.day), try past.parcel.bought)
    })

    expect settled == book.settled(shop).map(line => {
      :settled(day, _) = line.fate else never
      (line.number, day, line.bought())
    })
  }

  for scope in Scope.all {
    shown = client.send(Server.overview.get(scope))
    lines =
      book.lines.filter(line => line.fate != :voided and (scope == :everyone or line.lender == who))
    out = lines.filter(line => line.fate == :out).sorted_by(line => line.due)
    expect shown.out.value == out.sum(line => line.rest())
    expect shown.bought_this_month.value == lines.sum(line => line.bought())
    expect shown.bought_this_month.parcel_count == lines.count(line => line.bought() > 0)
    expect shown.overdue.map(row => row.number)
      == out.filter(line => line.due < book.today).map(line => line.number)
    for shop, id in shops {
      is_listed = book.tally(shop).is_ready and lines.any(line => line.shop == shop)
      expect shown.ready.count(row => row.id == id) == if is_listed { 1 } else { 0 }
    }
  }
}

fn expect_same_memo_and_trail(line: Line, client: TestClient) {
  memo = client.send(Server.parcels.one(line.number))
  expect memo.parts.map(part => Slip {
    day: part.day.day,
    bought: part.amounts.bought,
    returned: part.amounts.returned,
  }) == line.parts().sorted_by(slip => slip.day)

  expect memo.settlement.map(amounts => (amounts.bought, amounts.returned))
    == if line.fate is :settled(_, bought) { some((bought, line.rest() - bought)) } else { none }
  expect (memo.parcel.bought else 0) + (memo.parcel.returned else 0) + memo.parcel.still_out
    == if line.fate == :voided { 0 } else { line.value }

  var entries = client.send(Server.trail.of_parcel(line.number))
  if line.came_from is some(first) { expect entries.remove(0).deed == :passed_on_from(first) }
  told = entries.map(entry => match entry.deed {
    :settled(day, amounts) => Deed.settle(day.day, amounts.bought)
    :part_recorded(part) => :part(part.day.day, part.amounts.bought, part.amounts.returned)
    :part_corrected(_, to) => :correct_part(to.number, to.amounts.bought, to.amounts.returned)
    :part_struck_out(part) => :strike_out(part.number)
    :amounts_corrected(_, to) => :correct(to.bought)
    :due_moved(_, to) => :move_due(to.day)
    :reopened => :reopen
    :passed_on_from(_) => panic("only the first entry of a parcel that was passed on says so")
    :voided => :void
  })

  expect told == line.deeds
}

// The steps come from a seed, since a generated list is seldom long enough to climb the ladder.
test "the server agrees with a book kept by hand" (seed: u64) with scenarios {
  set_time_limit(5m)
  play(() => {
    Team { asha, vikram, meera } = new_team()
    team = [asha, vikram, meera]

    // Kothari only gets what's passed on, and so often has room for it.
    shops = [
      add_jeweler(team[0], "Shah"),
      add_jeweler(team[1], "Mehta"),
      add_jeweler(team[1], "Kothari"),
    ]
    set_limits(team[2], paper_limits)
    var book = PaperBook {}, dice = random.new(seed)
    for _ in 0..180 {
      who = Person.all[dice.below(3)]
      (client, day) = (team[Int(who)], max(book.today - 1 + dice.below(3), 1))
      match dice.below(18) {
        0..=3 => {
          (shop, value) = (dice.below(2), 25 * (1 + dice.below(4)))
          expect is_accepted(() => { _ = lend_parcel(client, shops[shop], value, due: day) })
            == book.lend(who, shop, value, day)
        }
        4..=13 => if not book.lines.is_empty() {
          number = book.lines.size - dice.below(min(book.lines.size, 4))
          (rest, slip_count) = (book.lines[number - 1].rest(), book.lines[number - 1].slips.size)
          (slip, some_of_ten) = (1 + dice.below(max(slip_count, 1)), 5 * dice.below(3))
          deeds: [Deed] = [
            :settle(book.today, 5),
            :settle(book.today, min(25, rest)),
            :settle(book.today, 0),
            :settle(day, 5),
            :void,
            :move_due(day),
            :correct(min(some_of_ten, rest)),
            :reopen,
            :part(book.today, some_of_ten, 10 - some_of_ten),
            :part(book.today, 0, 10),
            :part(day, some_of_ten, 0),
            :part(day, some_of_ten, rest - 5),
            :correct_part(slip, some_of_ten, 10 - some_of_ten),
            :correct_part(slip, 5, 5),
            :strike_out(slip),
            :strike_out(slip_count),
          ]
          deed = deeds[dice.below(deeds.size)]
          expect is_accepted(() => send_deed(client, number, deed)) == book.apply(who, number, deed)
          expect_same_memo_and_trail(book.lines[number - 1], client)
        }
        14..=16 => if not book.lines.is_empty() {
          number = book.lines.last_where(line => line.fate == :out)?.number else book.lines.size
          (rest, shop) = (book.lines[number - 1].rest(), dice.below(3))
          (bought, dated) =
            ([0, 5, 5, rest][dice.below(4)], [book.today, book.today, day][dice.below(3)])
          call = passing(
            as_it_is(client, number),
            bought,
            rest - bought,
            shops[shop],
            due: day,
            day: dated,
          )
          expect is_accepted(() => { _ = client.send(call) })
            == book.pass_on(who, number, dated, bought, shop, due: day)
          for line in book.lines[number - 1..] { expect_same_memo_and_trail(line, client) }
        }
        else => if book.today < 7 {
          wait(24h)
          book.today += 1
        }
      }

      expect_same_screens(book, client, who, shops)
    }

    kill()
    start([])
    expect_same_screens(book, team[0], :asha, shops)
  })
}
