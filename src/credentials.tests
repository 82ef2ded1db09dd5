import server/scenarios
import ./main { with_server }
import ./testing/account_calls { joined }
import ./testing/interpreter_calls { put_credential }
import ./testing/scenes { open_office }

with scenarios

test "an interpreter adds, renews and removes a credential" {
  with_server(() => {
    ann = joined(open_office().admin, "ann", :interpreter)
    expect put_credential(ann, :certified, "2027-06-30").status() == 204
    expect put_credential(ann, :certified, "2029-06-30").status() == 204
    expect ann.client.get("/me/credentials").json_at("items")
      == `[{"language":"es","tier":"certified","expires_on":"2029-06-30"}]`

    expect ann.client.delete("/me/credentials/es/certified").status() == 204
    expect ann.client.get("/me/credentials").json_at("items") == "[]"
  })
}

test "nobody else sees or changes it" {
  with_server(() => {
    office = open_office()
    (ann, bo) =
      (joined(office.admin, "ann", :interpreter), joined(office.admin, "bo", :interpreter))
    _ = put_credential(ann, :certified, "2027-06-30")
    expect bo.client.get("/me/credentials").json_at("items") == "[]"
    expect bo.client.delete("/me/credentials/es/certified").status() == 404
    expect put_credential(bo, :certified, "2020-01-01").status() == 204
    expect office.admin.get("/me/credentials").status() == 403
    expect ann.client.get("/me/credentials").text_at("items.0.expires_on") == "2027-06-30"
  })
}

test "a credential needs a listed language and a real date" {
  with_server(() => {
    ann = joined(open_office().admin, "ann", :interpreter)
    expect ann.client.get("/languages").json_at("items") == `[{"code":"es","name":"Spanish"}]`
    expect ann.client.put("/languages/xx", `{"name":"Made up"}`).status() == 403
    expect put_credential(ann, :certified, "2027-06-30", "xx").text_at("code") == "unknown_language"
    expect put_credential(ann, :certified, "2027-02-30").status() == 400
    expect put_credential(ann, :certified, "0000-01-01").status() == 400
    expect put_credential(ann, :certified, "9999-12-31").status() == 204
  })
}
