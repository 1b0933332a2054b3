// Leaving, and keeping a member of staff.
import tasks
import server/scenarios { TestClient, anonymous, day, start, wait }
import ../main {
  accepted, add_bundle, add_game, log_in, march_sale, refusal, sign_up, today, waits_json,
  with_store,
}

with scenarios

// Restarts the server with another member of staff, and signs them in.
fn add_staff(name: Str) -> TestClient {
  start(["ADMIN_NAME={name}", "ADMIN_PASSWORD={name} password"])
  log_in(name)
}

fn can_set_waits(client: TestClient) -> Bool {
  accepted(client.put("/waiting-periods", waits_json(1, 2, 3)))
}

test "an old session needs the password to delete the account" {
  with_store(() => {
    ann = sign_up("ann")
    wait(day)
    expect ann.delete("/me").status() == 403
    expect ann.call("DELETE", "/me", `{"password":"ann password"}`).status() == 204
  })
}

test "a developer who leaves takes their games and bundles out of the shop window" {
  with_store(() => {
    ann = sign_up("ann")
    moss = add_game(ann, launch_day: today)
    bundle = add_bundle(ann, [moss, add_game(ann, launch_day: today)], [march_sale])
    others = add_game(sign_up("bo"), launch_day: today)
    expect ann.delete("/me").status() == 204

    wait(1h)
    expect [moss, bundle, others].map(path => anonymous().get("/store/us{path}").status())
      == [404, 404, 200]
  })
}

test "the last member of staff can't leave, and stays signed in" {
  with_store(() => {
    (first, ann) = (log_in("staff"), sign_up("ann"))
    expect refusal(first.delete("/me")) == "last_staff" and can_set_waits(first)

    second = add_staff("cy")
    (leaver, last) = if each(true, false) { (first, second) } else { (second, first) }
    expect leaver.delete("/me").status() == 204 and leaver.get("/games").status() == 401
    expect refusal(last.delete("/me")) == "last_staff" and can_set_waits(last)
    expect ann.delete("/me").status() == 204
  })
}

test "when all of the staff leave at once, exactly one stays" {
  count = each(1, 2, 3)
  with_store(() => {
    ann = sign_up("ann")
    var staff: List<TestClient> = [log_in("staff")]
    for i in 1..count { staff.push(add_staff("staff{i}")) }

    everyone = staff + [ann]
    _ = simulate(only: [], () => tasks.map_index(everyone.size, i => everyone[i].delete("/me")))
    expect staff.count(can_set_waits) == 1 and ann.get("/games").status() == 401
  })
}

test "whatever fails as staff leave, one of them stays" {
  with_store(() => {
    staff = [log_in("staff"), add_staff("cy")]
    _ = simulate(() => tasks.map_index(2, i => staff[i].delete("/me")))
    expect staff.any(can_set_waits)
  })
}
