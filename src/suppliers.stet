// The routes about suppliers.
import json { Json }
import server/http { Request, Response }
import server/verbs { Verbs }
import ./access { Manager }
import ./names { Label, Name }
import ./paging { Paging }
import ./state { database }
import ./yard { Supplier }

pub fn add_routes(edit router: http.Router<Text>) {
  router.write("PUT /suppliers/:supplier", set_supplier)
  router.read("GET /suppliers", list_suppliers)
}

data Details is Json { company: Label }
data SupplierReply is Json { supplier: Text, company: Text }

fn set_supplier(manager: Manager, request: Request, supplier: Name, details: Details) -> Response {
  database.write(request, manager, (state, _) => {
    state.yard.set_supplier(supplier, Supplier { company: details.company })
    http.json_of(200, SupplierReply { supplier, company: details.company })
  })
}

fn list_suppliers(_: Manager, request: Request, wanted: Paging) -> Response {
  paging.respond(database.read(request, state => {
    state.yard.suppliers.all().page(wanted.cursor, wanted.limit, (supplier, row) => {
      SupplierReply { supplier, company: row.company }
    })
  }))
}
