// Joining, admitting, revoking and passwords.
import random
import tasks
import server/scenarios { anonymous }
import ../main { with_server }
import ./association { february_table, set_up_association, zones }
import ./steps {
  admission_of, catch_body, credentials, define, join, log, log_in, new_diver, plan, restart_for,
}

with scenarios

test "someone who joins sees nothing until they're admitted, or once that's revoked" {
  with_server(() => {
    (officer, ann) = (log_in("officer"), join("ann"))
    admission = admission_of("ann")
    expect ann.get("/areas").status() == 403
    expect officer.get("/members").contains(`"name":"ann","role":0`)

    expect ann.put(admission, "").status() == 403
    expect officer.put(admission, "").status() == 204
    expect ann.get("/areas").status() == 200
    expect ann.get("/members").status() == 403

    expect officer.delete(admission).status() == 204
    expect ann.get("/areas").status() == 403
    expect officer.delete(admission_of("officer")).status() == 409
    expect officer.put("/members/nobody/admission", "").status() == 404
  })
}

test "an applicant and a revoked diver can't read any table or definition" {
  with_server(() => {
    officer = set_up_association()
    expect officer.post("/groupings", zones).status() == 201
    path = define(officer, february_table)
    (ann, revoked, applicant) = (new_diver(officer, "ann"), new_diver(officer, "bo"), join("cy"))
    expect officer.delete(admission_of("bo")).status() == 204
    for route in [path, "/tables", "/areas", "/fields", "/groupings"] {
      statuses = [ann, revoked, applicant, anonymous()].map(client => client.get(route).status())
      expect statuses == [200, 403, 403, 401]
    }
  })
}

test "a catch that races with its diver's revocation is either kept or refused" {
  with_server(() => {
    officer = set_up_association()
    ann = new_diver(officer, "ann")
    admission = admission_of("ann")
    statuses = simulate(only: [], () => tasks.map_index(2, at => {
      if at == 0 { return officer.delete(admission).status() }
      ann.post("/catches", catch_body("2027-02-10", "13A", 5)).status()
    }))

    expect statuses == [204, 201] or statuses == [204, 403]
    expect ann.get("/catches").int_at("catches.size") == Int(statuses[1] == 201)
  })
}

fn role_of(name: Str) -> Int {
  anonymous().post("/login", credentials(name), :form).int_at("role")
}

test "an officer who is revoked by another loses the role at once, and for good" {
  with_server(() => {
    first = set_up_association()
    own = log(first, "2027-02-10", "13A", 5)
    restart_for("second")
    second = log_in("second")
    expect second.put(admission_of("officer"), "").text_at("error") == "is_officer"
    expect second.delete(admission_of("officer")).status() == 204
    expect plan(first, february_table).status() == 403
    expect first.get("/tables").status() == 403
    expect first.get(own).status() == 200 and first.delete(own).status() == 403

    restart_for("officer")
    expect role_of("officer") == 0
    refused = second.delete(admission_of("second"))
    expect refused.status() == 409 and refused.text_at("error") == "is_officer"
    expect second.put(admission_of("officer"), "").status() == 204
    expect role_of("officer") == 1
  })
}

test "if two officers revoke each other at once, exactly one succeeds" {
  with_server(() => {
    restart_for("second")
    names = ["officer", "second"]
    (officers, admissions) =
      (names.map(name => log_in(name)), names.map(name => admission_of(name)))
    statuses = simulate(only: [], () => tasks.map_index(2, at => {
      officers[at].delete(admissions[1 - at]).status()
    }))

    expect statuses == [204, 403] or statuses == [403, 204]
    expect names.map(name => role_of(name)) == statuses.map(status => 2 * Int(status == 204))
  })
}

test "roles follow a plain model, whoever admits or revokes whom between restarts" (seed: u32) {
  set_time_limit(5m)
  with_server(() => {
    var rng = random.new(seed), roles: List<Int> = [2, 2, 2]
    names = ["officer", "second", "third"]
    for name in names[1..] { restart_for(name) }
    (clients, admissions) = (names.map(name => log_in(name)), names.map(name => admission_of(name)))
    for _ in 0..12 {
      (by, of) = (rng.below(3), rng.below(3))
      match rng.below(5) {
        0 => restart_for(names[of])
        1 | 2 => {
          status = if roles[by] < 2 { 403 } else if roles[of] == 2 { 409 } else { 204 }
          expect clients[by].put(admissions[of], "").status() == status
          if status == 204 { roles[of] = 1 }
        }
        else => {
          status = if roles[by] < 2 { 403 } else if by == of { 409 } else { 204 }
          expect clients[by].delete(admissions[of]).status() == status
          if status == 204 { roles[of] = 0 }
        }
      }

      expect roles.has(2)
      for at, client in clients {
        expect (client.get("/members").status() == 200) == (roles[at] == 2)
        expect (client.get("/tables").status() == 200) == (roles[at] >= 1)
      }
    }
  })
}

test "a new password ends the old one and its sessions" {
  with_server(() => {
    (officer, elsewhere) = (log_in("officer"), log_in("officer"))
    change = `{"password":"officer password","new_password":"a better secret"}`
    expect officer.post("/password", change).status() == 200
    expect elsewhere.get("/areas").status() == 401
    expect anonymous().post("/login", credentials("officer"), :form).status() == 401
    expect anonymous().post("/login", "name=officer&password=a+better+secret", :form).status()
      == 200
  })
}
