// The shop's people, their roles and their passwords.
import tasks
import server/scenarios { anonymous }
import ../main { with_server }
import ../roles { Role }
import ./helpers { add_account, change_password, hire, id_of, log_in, save, try_login }

test "only a senior adds people, and never above their own role" with scenarios {
  with_server(() => {
    (ann, sam) = (hire("ann"), hire("sam", "senior"))
    expect add_account(anonymous(), "eve", "technician").status() == 401
    expect add_account(ann, "eve", "technician").status() == 403
    expect add_account(sam, "eve", "owner").status() == 403
    expect add_account(sam, "ann", "technician").status() == 409
    expect add_account(sam, "eve", "senior").status() == 201
    expect try_login("eve", "eve password").text_at("role") == "senior"
    expect sam.get("/technicians").int_at("technicians.size") == 4
  })
}

test "a role can be changed, and a leaver loses access but their dumps stay" with scenarios {
  with_server(() => {
    (owner, ann, sam) = (log_in("owner"), hire("ann"), hire("sam", "senior"))
    path = "/technicians/{id_of("ann")}"
    id = save(ann, "healthy", "abc")
    expect ann.put("{path}/role", `{"role":"senior"}`).status() == 403
    expect sam.put("{path}/role", `{"role":"senior"}`).status() == 204
    expect ann.get("/technicians").status() == 200

    expect sam.delete(path).status() == 403
    expect owner.delete(path).status() == 204
    expect ann.get("/dumps").status() == 401
    expect sam.get("/dumps/{id}").text_at("saved_by") == "ann"
  })
}

test "a logout ends one token, and a removal ends all, even if the name is used again"
    with scenarios {
  with_server(() => {
    (first, second) = (hire("tom"), log_in("tom"))
    (old_id, old_dump) = (id_of("tom"), save(first, "damaged", "abc"))
    expect first.post("/logout", "").status() == 204
    expect first.get("/dumps").status() == 401 and second.get("/dumps").status() == 200

    expect log_in("owner").delete("/technicians/{old_id}").status() == 204
    namesake = hire("tom")
    expect id_of("tom") != old_id and second.get("/dumps").status() == 401
    for id in [old_dump, save(namesake, "damaged", "abd")] {
      expect namesake.get("/dumps/{id}").text_at("saved_by") == "tom"
    }
  })
}

test "an owner who leaves the shop can be removed by another" with scenarios {
  with_server(() => {
    leaver = hire("olga", "owner")
    expect log_in("owner").delete("/technicians/{id_of("olga")}").status() == 204
    expect leaver.get("/dumps").status() == 401
  })
}

test "an owner manages anyone else, a senior technicians, and nobody themselves" with scenarios {
  with_server(() => {
    (role, other_role) = (each(Role.all), each(Role.all))
    (sam, ann) = (hire("sam", role.name), hire("ann", other_role.name))
    (own, other) = ("/technicians/{id_of("sam")}", "/technicians/{id_of("ann")}")
    expect sam.put("{own}/role", `{"role":"technician"}`).status() == 403
    expect sam.delete(own).status() == 403

    may_manage = (role, other_role) is (:owner, _) | (:senior, :technician)
    status = if may_manage { 204 } else { 403 }
    expect sam.put("{other}/role", `{"role":"technician"}`).status() == status
    expect sam.delete(other).status() == status
    expect ann.get("/dumps").status() == if may_manage { 401 } else { 200 }
  })
}

test "two owners who oust each other at once leave the shop with one" with scenarios {
  with_server(() => {
    owners = [log_in("owner"), hire("olga", "owner")]
    paths = ["olga", "owner"].map(name => "/technicians/{id_of(name)}")
    removes = [each(true, false), each(true, false)]
    _ = simulate(only: [], () => tasks.map_index(2, at => {
      if removes[at] { return owners[at].delete(paths[at]) }
      owners[at].put("{paths[at]}/role", `{"role":"technician"}`)
    }))

    expect owners.count(client => client.get("/technicians").status() == 200) == 1
  })
}

test "a technician replaces the password that they were given" with scenarios {
  with_server(() => {
    ann = hire("ann")
    expect change_password(ann, "a wrong guess", "known only to her").status() == 403
    expect change_password(ann, "ann password", "known only to her").status() == 200
    expect try_login("ann", "ann password").status() == 401
    expect try_login("ann", "known only to her").status() == 200
  })
}
