import server/scenarios { anonymous }
import ./scenes { log_in, with_server }

test "starting an inspection takes an account" with scenarios {
  with_server(() => {
    expect anonymous().post("/inspections", `{"name":"Unit 2"}`).status() == 401
    expect log_in("root").post("/inspections", `{"name":"Unit 2"}`).text_at("name") == "Unit 2"
  })
}
