import server/scenarios { anonymous }
import ./scenes { logged_in, with_server }

test "starting an inspection takes an account" with scenarios {
  with_server(() => {
    expect anonymous().post("/inspections", `{"name":"Unit 2"}`).status() == 401
    expect logged_in("root").post("/inspections", `{"name":"Unit 2"}`).text_at("name") == "Unit 2"
  })
}
