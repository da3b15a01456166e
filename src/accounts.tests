import server/scenarios { anonymous }
import ./scenes { hire, logged_in, with_server }

test "only an admin adds people" with scenarios {
  with_server(() => {
    person = `{"name":"mal","password":"a long password","role":"engineer"}`
    expect anonymous().post("/people", person).status() == 401
    expect hire("tom", :technician).post("/people", person).status() == 403
    expect hire("eve", :engineer).post("/people", person).status() == 403
    expect logged_in("root").post("/people", person).text_at("role") == "engineer"
    expect logged_in("root").post("/people", person).status() == 409
  })
}

test "someone who is disabled is shut out, but still listed" with scenarios {
  with_server(() => {
    root = logged_in("root")
    person = `{"name":"tom","password":"tom password","role":"technician"}`
    id = root.post("/people", person).text_at("id")
    tom = logged_in("tom")
    expect tom.get("/people").int_at("items.size") == 2
    expect root.delete("/people/{id}").status() == 204
    expect tom.get("/people").status() == 401
    expect root.get("/people").contains(`"name":"tom","role":"technician","is_disabled":true`)
  })
}

test "a person can replace the password that the admin gave them" with scenarios {
  with_server(() => {
    change = `{"old_password":"tom password","password":"only tom knows"}`
    expect hire("tom", :technician).put("/me/password", change).status() == 200
    expect anonymous().post("/login", "name=tom&password=tom+password", :form).status() == 401
    expect anonymous().post("/login", "name=tom&password=only+tom+knows", :form).status() == 200
  })
}
