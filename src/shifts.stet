// The routes for the shift that's coming. Each names its shift, so that a request that's late or
// sent twice can't affect the one after it.
import json { Json }
import server/http { Request, Response, SignedIn }
import server/verbs { Verbs }
import ./fire { Wind }
import ./orders { Order, max_plan_bytes }
import ./state { database, State }

pub fn add_routes(edit router: http.Router<Text>) {
  router.read("GET /exercises/:id/orders", list_orders)

  // allow(mass-assignment): all of an order is the cadet's to choose.
  router.write("PUT /exercises/:id/shifts/:shift/orders/:crew", give_order)

  router.with(http.Options { max_body: max_plan_bytes }, group => {
    // allow(mass-assignment): all of an order is the cadet's to choose.
    group.write("PUT /exercises/:id/shifts/:shift/orders", give_plan)
  })

  // allow(mass-assignment): all of a wind is the instructor's to choose.
  router.write("PUT /exercises/:id/shifts/:shift/winds", change_winds)
  router.write("PUT /exercises/:id/shifts/:shift/deadline", set_deadline)
  router.write("POST /exercises/:id/shifts/:shift/close", close)
}

pub data Orders is Json { orders: Map<Text, Order> }

fn list_orders(caller: SignedIn<Text>, request: Request, id: Str) -> Orders {
  database.read(request, state => orders_for(state, caller.id, id))
}

pub fn orders_for(state: State, user_id: Str, id: Str) -> Orders {
  Orders { orders: state.given_orders(state.viewer(user_id, id)) }
}

fn give_order(
  caller: SignedIn<Text>,
  request: Request,
  id: Str,
  shift: Int,
  crew: Str,
  order: Order,
) -> Response {
  database.write(request, caller, (state, tx) => {
    state.give_order(tx, state.viewer(tx.user_id, id), shift, crew, order)
    http.empty(204)
  })
}

fn give_plan(
  caller: SignedIn<Text>,
  request: Request,
  id: Str,
  shift: Int,
  plan: Orders,
) -> Response {
  database.write(request, caller, (state, tx) => {
    state.give_plan(tx, state.viewer(tx.user_id, id), shift, plan.orders)
    http.empty(204)
  })
}

data Winds is Json { winds: List<Wind> }

fn change_winds(
  caller: SignedIn<Text>,
  request: Request,
  id: Str,
  shift: Int,
  coming: Winds,
) -> Response {
  database.write(request, caller, (state, tx) => {
    state.change_winds(tx, state.viewer(tx.user_id, id), shift, coming.winds)
    http.empty(204)
  })
}

data Deadline is Json { at: Moment? }

fn set_deadline(
  caller: SignedIn<Text>,
  request: Request,
  id: Str,
  shift: Int,
  deadline: Deadline,
) -> Response {
  database.write(request, caller, (state, tx) => {
    state.set_deadline(tx, state.viewer(tx.user_id, id), shift, deadline.at)
    http.empty(204)
  })
}

fn close(caller: SignedIn<Text>, request: Request, id: Str, shift: Int) -> Response {
  database.write(request, caller, (state, tx) => {
    state.close_shift(edit tx, state.viewer(tx.user_id, id), shift)
    http.empty(202)
  })
}
