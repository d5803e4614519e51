// Every deal that the user may see, and where each stands.
import server/backend { User }
import ./access { DealFile }
import ./deals { Heading }
import ./state { State }

pub data Summary { heading: Heading }

export query list(user: User, db: State) -> List<Summary> {
  access.visible_deals(db, user).map(file => summarize(db, file))
}

pub fn summarize(db: State, file: DealFile) -> Summary {
  Summary { heading: deals.heading(db, file) }
}
