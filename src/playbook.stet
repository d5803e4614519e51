// The stages and their facts. Everyone reads them, and managers change them.
import server/backend { User }
import ../share/stages { Stage }
import ./state { State }

export query list(_user: User, db: State) -> List<Stage> { db.playbook }
