// The routes for the map of which zones are neighbors.
import error
import json { Json }
import server/http { Request, Response, Staff }
import server/saved_state
import server/verbs { Verbs }
import ../series { Name, Pair }
import ../state { database, State }

pub fn add_routes(edit router: http.Router<Text>) {
  router.read("GET /neighbors", list)
  router.write("PUT /neighbors/:first/:second", add)
  router.write("DELETE /neighbors/:first/:second", remove)
}

data NeighborsView is Json { pairs: List<Pair> }

fn list(_: Staff<Text>, request: Request) -> NeighborsView {
  database.read(request, state => NeighborsView { pairs: state.pairs() })
}

// Whether `pair` is these two zones, in the order of their names.
spec fn is_pair_of(pair: Pair, one: Text, other: Text) -> Bool {
  pair.first <= pair.second
    and ((pair.first == one and pair.second == other)
      or (pair.first == other and pair.second == one))
}

fn add(caller: Staff<Text>, request: Request, first: Name, second: Name) -> Response {
  claim if succeeds {
    any saved_state.Database<State>.write returned reply { identical(reply, result) }
  }

  error.check(first != second, "a zone can't be its own neighbor", code: "same_zone")
  database.write(request, caller, (state, _) => {
    claim if succeeds {
      every pair: Pair {
        state.lists(pair) == ((old state).lists(pair) or is_pair_of(pair, first, second))
      }
    }

    state.add_neighbors(Pair { first, second })
    http.empty(204)
  })
}

fn remove(caller: Staff<Text>, request: Request, first: Name, second: Name) -> Response {
  claim if succeeds {
    any saved_state.Database<State>.write returned reply { identical(reply, result) }
  }

  database.write(request, caller, (state, _) => {
    claim if succeeds {
      every pair: Pair {
        state.lists(pair) == ((old state).lists(pair) and not is_pair_of(pair, first, second))
      }
    }

    if not state.remove_neighbors(Pair { first, second }) { fail error.not_found() }
    http.empty(204)
  })
}
