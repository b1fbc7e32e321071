// A mover's own diary: where they're going, and their dates.
import server/backend { User }
import ../share/journey { Journey }
import ../share/profile { Profile }
import ./access
import ./state { State }

pub data MyDiary { profile: Profile, journey: Journey }

// Gives none until they've started one.
export query mine(user: User, db: State) -> MyDiary? {
  diary = try access.own_diary(db, user)
  MyDiary { profile: diary.profile, journey: diary.journey }
}
