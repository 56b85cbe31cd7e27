// Deleting an account, and what needs none, through the server.
import server/scenarios { anonymous, day, wait }
import ./helpers { add_customer, create_dataset, create_overlay, sign_up, stored_tables }
import ./main { with_server }
import ./samples { mailing_list }

test "the health check needs no token" with scenarios {
  with_server(() => { expect anonymous().get("/healthz").status() == 200 })
}

test "deleting an account refuses a query name, and a body that has no password" with scenarios {
  with_server(() => {
    ann = sign_up("ann")
    expect ann.delete("/me?dry_run=true").status() == 400
    expect ann.call("DELETE", "/me", `{"name":"ann"}`).status() == 400
    expect ann.get("/overlays").status() == 200
    expect ann.call("DELETE", "/me", `{"name":"ann","password":"ann password"}`).status() == 204
    expect ann.get("/overlays").status() == 401
  })
}

test "a password is checked only once ten minutes have passed since logging in" with scenarios {
  (waited, status) = each((9m, 204), (11m, 403))
  with_server(() => {
    ann = sign_up("ann")
    wait(waited)
    expect ann.call("DELETE", "/me", `{"password":"a wrong password"}`).status() == status
  })
}

test "an old session needs the password to delete the account" with scenarios {
  with_server(() => {
    ann = sign_up("ann")
    wait(day)
    expect ann.delete("/me").status() == 403
    expect ann.call("DELETE", "/me", `{"password":"ann password"}`).status() == 204
  })
}

// The access test lets a data set outlive its designer's session, so it wouldn't notice this.
test "deleting an account removes all that it stored, and spares others' overlays" with scenarios {
  with_server(() => {
    (ann, bo) = (sign_up("ann"), sign_up("bo"))
    dataset = create_dataset(ann, mailing_list)
    (anns, bos) = (create_overlay(ann, dataset), create_overlay(bo, dataset))
    expect add_customer(ann, anns, 0).status() == 201
    expect add_customer(ann, anns, 1).status() == 201
    expect ann.delete("{anns}/records/customers/1000002").status() == 204
    added = add_customer(bo, bos, 0)
    expect ann.delete("/me").status() == 204

    // The rows are deleted just after the reply.
    expect scenarios.becomes_true(10s, () => anonymous().get(dataset).status() == 404)
    expect stored_tables().map((name, rows) => "{rows.size} {name}")
      == ["0 datasets", "1 overlays", "1 changes", "0 retired_ids"]
    expect bo.get("{bos}/records/customers/{added.int_at("id")}").body == added.body
  })
}
