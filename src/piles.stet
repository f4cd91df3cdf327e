// The routes with which managers set up piles and look inside them.
import json { Json }
import server/http { Request, Response }
import server/verbs { Verbs }
import ./access { Manager }
import ./names { Name }
import ./state { database }
import ./yard { End, Pile }

pub fn add_routes(edit router: http.Router<Text>) { router.write("PUT /piles/:pile", set_pile) }

data Equipment is Json { draws_from: End }
data PileReply is Json { pile: Text, draws_from: End }

fn set_pile(manager: Manager, request: Request, pile: Name, equipment: Equipment) -> Response {
  database.write(request, manager, (state, _) => {
    state.yard.set_pile(pile, Pile { draws_from: equipment.draws_from })
    http.json_of(200, PileReply { pile, draws_from: equipment.draws_from })
  })
}
