// The routes about suppliers.
import error
import json { Json }
import url
import server/http { Request, Response }
import server/store
import server/verbs { Verbs }
import ./access { Account, Manager }
import ./loads { DryKg, Moisture }
import ./names { Label, Name }
import ./paging { Paging }
import ./state { database }
import ./tonnages { Period, Tonnage, loads_of, tonnage_of }
import ./yard { Notice, Supplier, Yard }

pub fn add_routes(edit router: http.Router<Text>) {
  router.write("PUT /suppliers/:supplier", set_supplier)
  router.read("GET /suppliers", list_suppliers)
  router.read("GET /suppliers/:supplier/tonnage", show_tonnage)
  router.read("GET /suppliers/:supplier/deliveries", list_deliveries)
  router.read("GET /suppliers/:supplier/corrections", list_corrections)
}

data Details is Json { company: Label }
data SupplierReply is Json { supplier: Text, company: Text }

fn set_supplier(manager: Manager, request: Request, supplier: Name, details: Details) -> Response {
  database.write(request, manager, (state, _) => {
    state.yard.set_supplier(supplier, Supplier { company: details.company })
    http.json_of(200, SupplierReply { supplier, company: details.company })
  })
}

fn list_suppliers(_: Manager, request: Request, wanted: Paging) -> Response {
  paging.respond(database.read(request, state => {
    state.yard.suppliers.all().page(wanted.cursor, wanted.limit, (supplier, row) => {
      SupplierReply { supplier, company: row.company }
    })
  }))
}

data Dates { from: Moment?, to: Moment? }
Dates is http.Query { null_is_none = false }  // Either may be left out, but not left empty.

// The ends of a Moment's range, to which its arithmetic is clamped.
const earliest = Moment.epoch() - 24h * 366 * 20_000
const latest = Moment.epoch() + 24h * 366 * 20_000

// Fails if the query has a name that the route doesn't take. The library would ignore it, and a
// misspelled `from` would then mean all time.
fn Dates.period(self, request: Request, other_names: [Str] = []) -> Period {
  (_, query) = request.target().cut('?')
  for param in url.parse_query(query else "") {
    if param.name is "from" | "to" or other_names.has(param.name) { continue }
    fail error.with_field(error.bad_request("this route doesn't take that name"), param.name)
  }

  Period { from: @from else earliest, to: @to else latest }
}

fn show_tonnage(account: Account, request: Request, dates: Dates) -> Tonnage {
  period = dates.period(request)
  database.read(request, state => tonnage_of(state.yard, account, period))
}

// A supplier isn't told where a load went.
data DeliveryReply {
  ticket: Text,
  at: Moment,
  species: Text,
  wet_kg: Int,
  moisture_percent: Moisture?,
  dry_kg: DryKg,
  provisional: Bool,
  agreed: Bool,
}

DeliveryReply is Json { writes_null = true }

fn list_deliveries(account: Account, request: Request, dates: Dates, wanted: Paging) -> Response {
  period = dates.period(request, other_names: ["cursor", "limit"])
  paging.respond(
    database.read(request, state => deliveries_of(state.yard, account, period, wanted))
  )
}

fn deliveries_of(
  yard: Yard,
  account: Account,
  period: Period,
  wanted: Paging,
) -> store.Page<DeliveryReply> {
  // Whatever the cursor is, it lists none of another supplier's loads.
  claim if succeeds {
    every item in result.items {
      yard.loads.row(item.ticket) is some(load) and load.delivery.supplier == account.supplier
    }
  }

  _ = error.found(yard.suppliers.get(account.supplier))
  loads_of(yard, account, period).page(wanted.cursor, wanted.limit, (ticket, load) => {
    // A proof doesn't know that a page of an index keeps to its range, so the claim rests on this.
    if load.delivery.supplier != account.supplier { fail error.other("another supplier's load") }
    DeliveryReply {
      ticket,
      at: load.delivery.at,
      species: load.delivery.species,
      wet_kg: load.delivery.wet_kg,
      moisture_percent: load.settled_moisture(),
      dry_kg: load.dry_kg(load.delivery.wet_kg),
      provisional: load.settled_moisture() is none,
      agreed: load.figure is not none,
    }
  })
}

fn list_corrections(account: Account, request: Request, wanted: Paging) -> Response {
  paging.respond(database.read(request, state => notices_of(state.yard, account, wanted)))
}

// Oldest first.
fn notices_of(yard: Yard, account: Account, wanted: Paging) -> store.Page<Notice> {
  // Whatever the cursor is, it lists none of another supplier's notices.
  claim if succeeds {
    every item in result.items {
      any key: (Text, Int) { key.0 == account.supplier and yard.notices.row(key) == item }
    }
  }

  _ = error.found(yard.suppliers.get(account.supplier))
  yard.notices.all()
    .under(account.supplier)
    .page(wanted.cursor, wanted.limit, (_, notice) => notice)
}
