// The routes with which managers set up piles and look inside them.
import error
import json { Json }
import server/http { Request, Response }
import server/verbs { Verbs }
import ./access { Manager }
import ./blends { Blend }
import ./loads { DryKg }
import ./names { Name }
import ./paging { Paging }
import ./reports
import ./state { database }
import ./yard { End, Pile }

pub fn add_routes(edit router: http.Router<Text>) {
  router.write("PUT /piles/:pile", set_pile)
  router.read("GET /piles", list_piles)
  router.read("GET /piles/:pile", show_profile)
  router.read("GET /piles/:pile/layers", list_layers)
}

data Equipment is Json { draws_from: End }
data PileReply is Json { pile: Text, draws_from: End }

fn set_pile(manager: Manager, request: Request, pile: Name, equipment: Equipment) -> Response {
  database.write(request, manager, (state, _) => {
    state.yard.set_pile(pile, Pile { draws_from: equipment.draws_from })
    http.json_of(200, PileReply { pile, draws_from: equipment.draws_from })
  })
}

fn list_piles(_: Manager, request: Request, wanted: Paging) -> Response {
  paging.respond(database.read(request, state => {
    state.yard.piles.all().page(wanted.cursor, wanted.limit, (pile, row) => {
      PileReply { pile, draws_from: row.draws_from }
    })
  }))
}

data ProfileReply is Json { pile: Text, draws_from: End, as_of: Moment, blend: Blend }

fn show_profile(_: Manager, request: Request, pile: Name) -> ProfileReply {
  now = Clock.now()
  database.read(request, state => {
    draws_from = error.found(state.yard.piles.get(pile)).draws_from
    (as_of, blend) = reports.pile_profile(state.yard, pile, now)
    ProfileReply { pile, draws_from, as_of, blend }
  })
}

data LayerReply is Json {
  ticket: Text,
  species: Text,
  delivered_at: Moment,
  laid_at: Moment,
  wet_kg: Int,
  dry_kg: DryKg,
  provisional: Bool,
}

// From the bottom of the pile to its top.
fn list_layers(_: Manager, request: Request, pile: Name, wanted: Paging) -> Response {
  paging.respond(database.read(request, state => {
    _ = error.found(state.yard.piles.get(pile))
    layers = state.yard.layers.all().under(pile)
    layers.page(wanted.cursor, wanted.limit, ((_, laid_at, _, _), layer) => {
      load = state.yard.load_of(layer)
      LayerReply {
        ticket: layer.load,
        species: load.delivery.species,
        delivered_at: load.delivery.at,
        laid_at,
        wet_kg: layer.wet_kg,
        dry_kg: load.dry_kg(layer.wet_kg),
        provisional: load.is_provisional(),
      }
    })
  }))
}
