// The ladder of limits, which everyone reads and a manager sets.
import calls { Edit }
import server/backend { Now, Staff, User }
import ../share/india
import ../share/ladder { Ladder, Rung }
import ./access
import ./jeweler_row
import ./standing { Standing }
import ./state { State }

pub data RungSummary { key number: Int, rung: Rung, jeweler_count: Int, held: Int }

export query summary(user: User, now: Now, db: State) -> List<RungSummary> {
  jewelers = jeweler_row.all(db, user, india.date(now))
  var rungs = List<RungSummary>()
  for number in 1..=db.ladder.top() {
    here = jewelers.filter(jeweler => jeweler.rung == number)
    rungs.push(RungSummary {
      number,
      rung: db.ladder.rung(number),
      jeweler_count: here.size,
      held: here.sum(jeweler => jeweler.held),
    })
  }

  rungs
}

export query current(_: User, db: State) -> Ladder { db.ladder }

// How many jewelers' limits would rise and fall, and the names of those who would be over theirs.
pub data Effect { raised: Int = 0, lowered: Int = 0, over_limit: List<Text> = [] }

// allow(mass-assignment): a proposed ladder isn't saved.
export query effect_of(manager: Staff, now: Now, db: State, proposed: Ladder) -> Effect {
  (user, today) = (User.of_staff(manager), india.date(now))
  var effect = Effect {}
  for jeweler in jeweler_row.all(db, user, today) {
    standing = Standing(proposed, access.parcels_of(db, user, jeweler.id), today)
    if standing.limit > jeweler.limit { effect.raised += 1 }
    if standing.limit < jeweler.limit { effect.lowered += 1 }
    if standing.held > standing.limit { effect.over_limit.push(jeweler.details.name) }
  }

  effect
}

// allow(mass-assignment): all of the ladder is the manager's to set.
export mutation set(_: Staff, edit db: State, change: Edit<Ladder>) -> Ladder {
  db.ladder = change.over(db.ladder)
  db.ladder
}
