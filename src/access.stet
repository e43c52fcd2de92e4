// Who may see and do what. Queries and mutations get their rows from these functions, and don't
// test the user themselves.
import calls
import server/backend { User }
import ./jeweler { Jeweler }
import ./state { State }

// The whole team shares the book, so reading it takes only a signed-in user.
pub fn jewelers(db: State, _user: User) -> List<(Text, Jeweler)> { db.jewelers.all().to_list() }

pub fn jeweler(db: State, _user: User, id: Str) -> Jeweler {
  db.jewelers.get(id) else fail calls.not_found("That jeweler isn't in the book.")
}
