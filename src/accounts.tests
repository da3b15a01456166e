import tasks
import server/scenarios { TestClient, anonymous, as_user }
import ./scenes { approve_tubes, conflict, hire, logged_in, probe, start_inspection, with_server }

test "only an admin adds people" with scenarios {
  with_server(() => {
    person = `{"name":"mal","password":"a long password","role":"engineer"}`
    expect anonymous().post("/people", person).status() == 401
    expect hire("tom", :technician).post("/people", person).status() == 403
    expect hire("eve", :engineer).post("/people", person).status() == 403
    expect logged_in("root").post("/people", person).text_at("role") == "engineer"
    expect conflict(logged_in("root").post("/people", person)) == "taken"
  })
}

test "adding a person again with the same key gets already_done, and adds nobody" with scenarios {
  with_server(() => {
    root = logged_in("root").with_header("idempotency-key", "kim")
    person = `{"name":"kim","password":"kim password","role":"technician"}`
    expect root.post("/people", person).status() == 201
    expect conflict(root.post("/people", person)) == "already_done"
    expect root.get("/people").body.count(`"name":"kim"`) == 1
  })
}

test "someone who is disabled is shut out, but still listed" with scenarios {
  with_server(() => {
    root = logged_in("root")
    person = `{"name":"tom","password":"tom password","role":"technician"}`
    id = root.post("/people", person).text_at("id")
    tom = logged_in("tom")
    expect tom.get("/people").int_at("items.size") == 2
    expect root.delete("/people/{id}").status() == 204
    expect tom.get("/people").status() == 401
    expect root.get("/people").contains(`"name":"tom","role":"technician","is_disabled":true`)
  })
}

fn path_of(name: Str) -> Text { "/people/{scenes.log_in(name).text_at("id")}" }

test "an admin shuts out another for good, even the one from the settings" with scenarios {
  with_server(() => {
    (root, ada, eve) = (logged_in("root"), hire("ada", :admin), hire("eve", :engineer))
    expect ada.delete(path_of("ada")).status() == 403
    expect eve.delete(path_of("ada")).status() == 403
    expect ada.delete(path_of("root")).status() == 204

    for is_restarted in [false, true] {
      if is_restarted { scenarios.start([]) }
      expect root.get("/people").status() == 401
      expect scenes.log_in("root").status() == 403
      expect ada.get("/people").contains(`"name":"root","role":"admin","is_disabled":true`)
    }
  })
}

test "a former admin can't approve plugging, but what they approved stands" with scenarios {
  with_server(() => {
    (root, ada) = (logged_in("root"), hire("ada", :admin))
    path = start_inspection(ada, [(1, 1)])
    for position in 1..=4 { _ = probe(ada, path, 1, position, wall_loss: 80) }

    expect approve_tubes(ada, path, [(1, 3)]).status() == 204
    signed = root.get("{path}/tubes").body
    expect root.delete(path_of("ada")).status() == 204
    expect approve_tubes(ada, path, [(1, 4)]).status() == 401
    expect root.get("{path}/tubes").body == signed
  })
}

// Root is the admin from the settings.
table Person | role: Role {
  root       | :admin
  ada        | :admin
  bob        | :admin
  eve        | :engineer
  tom        | :technician
}

type Step = disable(Person, Person) | restart

fn hire_everyone() -> List<TestClient> {
  Person.all.map(it => if it is :root { logged_in("root") } else { hire(it.name, it.role) })
}

test "just those whom another admin has disabled are shut out" (steps: [Step; 6]) with scenarios {
  set_time_limit(120s)
  with_server(() => {
    (clients, paths) = (hire_everyone(), Person.all.map(it => path_of(it.name)))
    var disabled = List<Person>()
    for step in steps {
      if step is :disable(by, whom) {
        is_allowed = by.role is :admin and by != whom
        expected = if disabled.has(by) { 401 } else if is_allowed { 204 } else { 403 }
        expect clients[Int(by)].delete(paths[Int(whom)]).status() == expected
        if expected == 204 { disabled.push(whom) }
      } else {
        scenarios.start([])
      }

      admin = Person.all.first_where(it => it.role is :admin and not disabled.has(it))
        else panic("no admin is left")
      listed = clients[Int(admin)].get("/people")
      for person in Person.all {
        is_out = disabled.has(person)
        expect clients[Int(person)].get("/people").status() == if is_out { 401 } else { 200 }
        expect scenes.log_in(person.name).status() == if is_out { 403 } else { 200 }
        expect listed.contains(
          "\"name\":\"{person.name}\",\"role\":\"{person.role.name}\",\"is_disabled\":{is_out}"
        )
      }
    }
  })
}

test "of two admins who disable each other at once, one is left" with scenarios {
  set_time_limit(120s)
  with_server(() => {
    names = ["root", "ada"]
    (admins, paths) = ([logged_in("root"), hire("ada", :admin)], names.map(name => path_of(name)))

    // With slow bodies, both requests are let in before either is carried out.
    delay = each(0s, 1s)
    statuses = simulate(only: [], () => tasks.map_index(2, i => {
      admins[i].with_slow_body(delay).call("DELETE", paths[1 - i], `{ }`).status()
    }))

    expect statuses.sorted() == [204, 401]
    winner = if statuses[0] == 204 { 0 } else { 1 }
    person = `{"name":"tom","password":"tom password","role":"technician"}`
    expect admins[1 - winner].post("/people", person).status() == 401
    expect scenes.log_in(names[1 - winner]).status() == 403
    expect admins[winner].post("/people", person).status() == 201
  })
}

test "a person can replace the password that the admin gave them" with scenarios {
  with_server(() => {
    change = `{"old_password":"tom password","password":"only tom knows"}`
    expect hire("tom", :technician).put("/me/password", change).status() == 200
    expect anonymous().post("/login", "name=tom&password=tom+password", :form).status() == 401
    expect anonymous().post("/login", "name=tom&password=only+tom+knows", :form).status() == 200
  })
}

test "logging out ends only that session" with scenarios {
  with_server(() => {
    (first, second) = (hire("tom", :technician), logged_in("tom"))
    expect second.post("/logout", "").status() == 204
    expect second.get("/people").status() == 401
    expect first.get("/people").status() == 200
  })
}

test "a change of password needs the old one, and then ends every older session" with scenarios {
  with_server(() => {
    sessions = [hire("una", :technician), logged_in("una")]
    change = `{"old_password":"una password","password":"only una knows"}`
    refused = sessions[0].put("/me/password", change.replace("una password", "a wrong guess"))
    expect refused.status() == 403 and refused.text_at("error") == "bad_password"
    for session in sessions { expect session.get("/people").status() == 200 }

    changed = sessions[0].put("/me/password", change)
    for session in sessions { expect session.get("/people").status() == 401 }

    expect as_user("una").with_login(changed).get("/people").status() == 200
  })
}

test "a login and a change of password name the role, and keep their other fields" with scenarios {
  with_server(() => {
    role = each(Role.all)
    change = `{"old_password":"kim password","password":"only kim knows"}`
    kim = hire("kim", role)
    replies = [scenes.log_in("kim"), kim.put("/me/password", change)]
    for reply in replies {
      expect reply.body
        == json.object()
          .put("id", replies[0].text_at("id"))
          .put("name", "kim")
          .put("role", role.name)
          .put("disabled", false)
          .put("invited", false)
          .put("guest", false)
          .put("unconfirmed", false)
          .put("token", reply.text_at("token"))
          .finish()
    }

    listed = as_user("kim").with_login(replies[1]).get("/people")
    expect listed.contains("\"id\":{replies[0].json_at("id")},\"name\":\"kim\"")
  })
}
