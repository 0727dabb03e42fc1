import server/scenarios { Reply, TestClient, anonymous, start }
import ./clients { with_server }
import ./main

with scenarios

fn join_as_ann(client: TestClient) -> Reply {
  client.post("/join", "name=ann&password=ann+password", :form)
}

test "with JOIN_CODE set, joining needs it and logging in doesn't" {
  code = each("a-long-shared-secret", "sixteen-letters!")
  with_server(() => {
    start(["JOIN_CODE={code}"])
    rows = scenarios.stored_rows()
    expect join_as_ann(anonymous()).status() == 403
    wrong_codes: List<Text> = ["", "wrong", "{code}s", code.first_bytes(15), code.upper_ascii()]
    for wrong in wrong_codes {
      expect join_as_ann(anonymous().with_header("join-code", wrong)).status() == 403
    }

    expect scenarios.stored_rows() == rows
    expect join_as_ann(anonymous().with_header("join-code", code)).text_at("name") == "ann"
    expect clients.log_in("ann").get("/jobs").status() == 200

    // A stranger isn't told that the name is taken.
    expect join_as_ann(anonymous()).status() == 403
    expect not scenarios.server_log(0).any(line => line.contains(code))
  })
}

test "a JOIN_CODE that's too short, or that nobody could send, stops the start" {
  code: Text = each("short", "fifteen-letters", "é".repeat(15), "a-long-shared-secret\n")
  scenarios.run(main.main, autostart: false, settings: ["JOIN_CODE={code}"], () => {
    ended = scenarios.run_command("")
    expect ended.exit_code == 2 and ended.stderr.contains("JOIN_CODE")
  })
}

test "an empty JOIN_CODE or JOB_ROOM counts as unset" {
  scenarios.run(main.main, settings: ["JOIN_CODE=", "JOB_ROOM="], () => {
    created = clients.sign_up("ann").post("/jobs", `{"kind":"export"}`)
    expect created.status() == 201 and created.text_at("status") == "queued"
  })
}
