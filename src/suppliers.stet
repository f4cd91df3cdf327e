// The routes about suppliers.
import error
import json { Json }
import server/http { Request, Response }
import server/store
import server/verbs { Verbs }
import ./access { Account, Manager }
import ./loads { DryKg, Load, Moisture }
import ./names { Label, Name }
import ./paging { Paging }
import ./state { database }
import ./yard { Supplier, Yard }

pub fn add_routes(edit router: http.Router<Text>) {
  router.write("PUT /suppliers/:supplier", set_supplier)
  router.read("GET /suppliers", list_suppliers)
  router.read("GET /suppliers/:supplier/tonnage", show_tonnage)
  router.read("GET /suppliers/:supplier/deliveries", list_deliveries)
}

data Details is Json { company: Label }
data SupplierReply is Json { supplier: Text, company: Text }

fn set_supplier(manager: Manager, request: Request, supplier: Name, details: Details) -> Response {
  database.write(request, manager, (state, _) => {
    state.yard.set_supplier(supplier, Supplier { company: details.company })
    http.json_of(200, SupplierReply { supplier, company: details.company })
  })
}

fn list_suppliers(_: Manager, request: Request, wanted: Paging) -> Response {
  paging.respond(database.read(request, state => {
    state.yard.suppliers.all().page(wanted.cursor, wanted.limit, (supplier, row) => {
      SupplierReply { supplier, company: row.company }
    })
  }))
}

// The deliveries at or after `from`, and before `to`.
data Period is http.Query { from: Moment?, to: Moment? }

type LoadWalk = store.Iter<Text, Load, store.InMemory, store.ByIndex<(Text, Moment)>>

// Oldest first. Both of the routes that a supplier may call get their loads here.
fn loads_of(yard: Yard, account: Account, period: Period) -> LoadWalk {
  from yard
  claim not result.has_started

  var loads = yard.loads.all_by(it => it.supplier).under(account.supplier)
  if period.from is some(start) { loads = loads.from((account.supplier, start)) }
  if period.to is some(end) { loads = loads.before((account.supplier, end)) }
  loads
}

type Tonnes = Decimal(3)

data Tonnage is Json {
  supplier: Text,
  company: Text,
  provisional: Bool = false,
  loads: Int = 0,
  wet_kg: Int = 0,
  dry_kg: DryKg = 0,
  estimated_dry_kg: DryKg = 0,  // how much of dry_kg is from loads that have no result yet
  dry_tonnes: Tonnes = 0,       // dry_kg, to the nearest kilogram
}

fn show_tonnage(account: Account, request: Request, period: Period) -> Tonnage {
  database.read(request, state => {
    company = error.found(state.yard.suppliers.get(account.supplier)).company
    var total = Tonnage { supplier: account.supplier, company }
    for row in loads_of(state.yard, account, period) { total.add(row.value()) }
    total
  })
}

fn Tonnage.add(edit self, load: Load) {
  claim @provisional == (old @provisional or load.moisture is none)

  dry_kg = load.dry_kg(load.delivery.wet_kg)
  @loads += 1
  @wet_kg += load.delivery.wet_kg
  @dry_kg += dry_kg
  @dry_tonnes = Tonnes.units(@dry_kg.to_int(:half_up))
  if load.is_provisional() {
    @provisional = true
    @estimated_dry_kg += dry_kg
  }
}

// A supplier isn't told where a load went.
data DeliveryReply {
  ticket: Text,
  at: Moment,
  species: Text,
  wet_kg: Int,
  moisture_percent: Moisture?,
  dry_kg: DryKg,
  provisional: Bool,
}

DeliveryReply is Json { writes_null = true }

fn list_deliveries(account: Account, request: Request, period: Period, wanted: Paging) -> Response {
  paging.respond(database.read(request, state => {
    _ = error.found(state.yard.suppliers.get(account.supplier))
    loads_of(state.yard, account, period).page(wanted.cursor, wanted.limit, (ticket, load) => {
      DeliveryReply {
        ticket,
        at: load.delivery.at,
        species: load.delivery.species,
        wet_kg: load.delivery.wet_kg,
        moisture_percent: load.moisture,
        dry_kg: load.dry_kg(load.delivery.wet_kg),
        provisional: load.is_provisional(),
      }
    })
  }))
}
