import tasks
import server/scenarios { TestClient, anonymous, start }
import ./scenes { accept, add_engineer, send_invite, send_retire, signed_in, with_server }

with scenarios

test "only an admin adds engineers, and each code works once" {
  with_server(() => {
    ann = signed_in("ann")
    bo = add_engineer(ann, "bo")
    expect send_invite(bo, "puppet").status() == 403
    expect send_invite(anonymous(), "puppet").status() == 401
    expect accept("a-guess", "puppet").status() == 403
    expect send_invite(ann, "bo").status() == 409

    lost_code = send_invite(ann, "cy").text_at("code")
    code = send_invite(ann, "cy").text_at("code")
    expect bo.get("/engineers").contains(`{"name":"cy","status":"invited","is_admin":false}`)
    expect accept(lost_code, "cy").status() == 403
    expect accept(code, "cy").status() == 204
    expect accept(code, "thief").status() == 403
    expect signed_in("cy").get("/engineers").int_at("engineers.size") == 3
  })
}

test "a new password, or logging out, ends a session" {
  with_server(() => {
    (ann, stolen) = (signed_in("ann"), signed_in("ann"))
    expect ann.put("/me/password", `{"old_password":"a guess","password":"a better one"}`).status()
      == 403
    renewed = ann.with_login(
      ann.put("/me/password", `{"old_password":"ann password","password":"a better one"}`)
    )
    expect stolen.get("/engineers").status() == 401
    expect renewed.post("/logout", "").status() == 204
    expect renewed.get("/engineers").status() == 401
  })
}

test "only an admin retires someone, which ends their session or their invitation" {
  with_server(() => {
    ann = signed_in("ann")
    bo = add_engineer(ann, "bo")
    code = send_invite(ann, "cy").text_at("code")
    expect send_retire(bo, "ann", "bo").status() == 403
    expect send_retire(ann, "ann", "bo").status() == 403
    expect send_retire(ann, "zed", "bo").status() == 404
    expect send_retire(ann, "bo", each("bo", "cy", "zed")).status() == 400

    for name in ["bo", "cy"] { expect send_retire(ann, name, "ann").status() == 204 }
    expect send_retire(ann, "bo", "ann").status() == 409
    expect bo.get("/inbox").status() == 401
    expect accept(code, "cy").status() == 403
    expect send_invite(ann, each("bo", "cy")).status() == 409
  })
}

fn add_second_admin() -> TestClient {
  start(["ADMIN_NAME=zoe", "ADMIN_PASSWORD=zoe password"])
  signed_in("zoe")
}

test "a retired admin can't get back in with an invitation that they kept" {
  with_server(() => {
    code = send_invite(signed_in("ann"), "puppet").text_at("code")
    expect send_retire(add_second_admin(), "ann", "zoe").status() == 204
    expect accept(code, "puppet").status() == 403
  })
}

test "nothing that an admin was ever given works once they're retired" {
  set_time_limit(120s)
  with_server(() => {
    zoe = add_second_admin()
    ann = signed_in("ann")
    bo = add_engineer(ann, "bo")

    // Either admin may have made an invitation, or replaced the other's.
    var kept = List<(Text, Text)>()
    for name in ["cy", each("cy", "di")] {
      is_by_ann = each(true, false)
      code = send_invite(if is_by_ann { ann } else { zoe }, name).text_at("code")
      if is_by_ann { kept.push((code, name)) }
    }

    expect send_retire(zoe, "ann", "zoe").status() == 204
    start(["ADMIN_NAME=ann", "ADMIN_PASSWORD=ann password"])
    expect ann.get("/inbox").status() == 401
    expect anonymous().post("/login", `{"name":"ann","password":"ann password"}`).status() == 403
    for (code, name) in kept { expect accept(code, name).status() == 403 }

    // Those who had joined stay, and the rest can be invited again.
    for engineer in [bo, add_engineer(zoe, "cy")] { expect engineer.get("/inbox").status() == 200 }
  })
}

test "of two admins who retire each other at once, one stays, and the other keeps no way in" {
  set_time_limit(120s)
  with_server(() => {
    zoe = add_second_admin()
    ann = signed_in("ann")
    replies = simulate(only: [], () => tasks.map_index(3, i => match i {
      0 => send_retire(zoe, "ann", "zoe")
      1 => send_retire(ann, "zoe", "ann")
      else => send_invite(ann, "puppet")
    }))

    expect [replies[0].status(), replies[1].status()].sorted() == [204, 401]
    if replies[0].status() == 204 and replies[2].status() == 201 {
      expect accept(replies[2].text_at("code"), "puppet").status() == 403
    }
  })
}

test "retiring someone who isn't an admin leaves others' invitations alone" {
  with_server(() => {
    ann = signed_in("ann")
    _ = add_engineer(ann, "bo")
    code = send_invite(ann, "cy").text_at("code")
    expect send_retire(ann, "bo", "ann").status() == 204
    expect accept(code, "cy").status() == 204
  })
}
