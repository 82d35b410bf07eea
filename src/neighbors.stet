// The routes for the map of which zones are neighbors.
import error
import json { Json }
import server/http { Request, Response, Staff }
import server/verbs { Verbs }
import ./series { Name, Pair }
import ./state { database }

pub fn add_routes(edit router: http.Router<Text>) {
  router.read("GET /neighbors", list)
  router.write("PUT /neighbors/:first/:second", add)
  router.write("DELETE /neighbors/:first/:second", remove)
}

data NeighborsView is Json { pairs: List<Pair> }

fn list(_: Staff<Text>, request: Request) -> NeighborsView {
  database.read(request, state => NeighborsView { pairs: state.pairs() })
}

fn add(caller: Staff<Text>, request: Request, first: Name, second: Name) -> Response {
  error.check(first != second, "a zone can't be its own neighbor", code: "same_zone")
  database.write(request, caller, (state, _) => {
    state.add_neighbors(Pair { first, second })
    http.empty(204)
  })
}

fn remove(caller: Staff<Text>, request: Request, first: Name, second: Name) -> Response {
  database.write(request, caller, (state, _) => {
    if not state.remove_neighbors(Pair { first, second }) { fail error.not_found() }
    http.empty(204)
  })
}
