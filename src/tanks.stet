// The routes for each keeper's tanks.
import format
import json { Json }
import server/http { Created, Reply, Request, Response, SignedIn }
import server/private_rows { Private }
import server/verbs { Verbs }
import ./access
import ./state { database, Plan, TankName }
import ./tank { Tank }

pub fn add_routes(edit router: http.Router<Text>) {
  router.write("POST /tanks", create)
  router.read("GET /tanks/:id", show)
}

data TankForm is Json { name: TankName, tank: format.Flat<Tank> }
data TankResponse is Json { id: Text, name: Text, tank: format.Flat<Tank> }

fn response_for(id: Str, plan: Plan) -> TankResponse {
  TankResponse { id, name: plan.name, tank: format.Flat(plan.tank) }
}

fn show(caller: SignedIn<Text>, id: Str) -> TankResponse {
  response_for(id, access.plan(database.state(), access.viewer_for(caller), id))
}

fn create(caller: SignedIn<Text>, request: Request, form: TankForm) -> Response {
  database.write(request, caller, (state, tx) => {
    id = tx.new_id()
    plan = Plan { name: form.name, tank: form.tank.value }
    state.tanks.insert(access.writer_for(tx).key(id), Private(tx.user_id, plan))
    Created(response_for(id, plan)).respond()
  })
}
