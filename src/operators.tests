import server/scenarios
import ./clients { appoint, log_in, sign_up, with_server }

with scenarios

test "only an operator gives out roles" {
  with_server(() => {
    (operator, ann, will) = (log_in("olga"), sign_up("ann"), appoint("will", "worker"))
    for caller in [ann, will] {
      expect caller.put("/members/ann/role", `{"role":"operator"}`).status() == 403
    }

    expect operator.put("/members/nobody/role", `{"role":"worker"}`).status() == 404
    expect operator.put("/members/ann/role", `{"role":"king"}`).status() == 400
    expect operator.put("/members/ann/role", `{"role":"operator"}`).status() == 204
    expect ann.put("/members/will/role", `{"role":"owner"}`).status() == 204
    expect ann.put("/members/olga/role", `{"role":"owner"}`).status() == 403
  })
}
