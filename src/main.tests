// A scene runs the real server on a simulated network, disk and clock. These two call every route,
// and the rest are in scenes/, with a file for each subject.
import server/access_test { Customer }
import server/request_search
import server/scenarios
import ./scenes/helpers { change_password, correct, hire, id_of, relabel, repair, save }
import ./scenes/shops { declare_each_method }

pub fn with_server(scene: fn()) {
  scenarios.run(main, settings: ["OWNER_NAME=owner", "OWNER_PASSWORD=owner password"], scene)
}

fn set_up_shop(name: Str) -> Customer {
  (owner, senior, technician) =
    (hire("{name}-owner", "owner"), hire("{name}-senior", "senior"), hire(name))
  (leaver, leaver_id) = (hire("{name}-leaver"), id_of("{name}-leaver"))
  _ = owner.put("/technicians/{leaver_id}/role", `{"role":"senior"}`)
  _ = owner.delete("/technicians/{leaver_id}")
  _ = change_password(hire("{name}-new"), "{name}-new password", "another password")
  donor = save(technician, "healthy", "abc", model: name)
  damaged = save(technician, "damaged", "abd", serial: name, model: name)
  _ = repair(technician, damaged, donor)
  _ = repair(technician, damaged, allow_bad_checksum: false)
  _ = repair(technician, damaged, allow_same_board: true)
  _ = correct(senior, 0, 2, "unit", "{name}/3")
  checksum = declare_each_method(senior, name)[0].text_at("id")
  _ = senior.delete("/maps/{name}/22/checksums/{checksum}")
  unsound = save(technician, "damaged", "?".repeat(22), model: name)
  _ = repair(technician, unsound, allow_bad_checksum: true)
  mislabeled = save(technician, "healthy", "xyz", model: name)
  _ = senior.put("/dumps/{mislabeled}/withdrawal", `{}`)
  _ = relabel(senior, mislabeled, `{"model":"other","serial":"s1","condition":"healthy"}`)
  Customer {
    people: [owner, senior, technician],
    refused: [
      (technician, "/technicians/*"),
      (technician, "POST DELETE /maps/*"),
      (technician, "/dumps/:id/relabel"),
      (technician, "/dumps/:id/withdrawal"),
      (leaver, "/* except /login /healthz"),
    ],
  }
}

// The shop's people share everything, so this tests strangers and roles.
test "no route is open to a stranger, nor a senior's route to a technician" with scenarios {
  set_time_limit(5m)
  access_test.run(with_server, set_up_shop, [:shared("/*")])
}

// This sends thousands of generated requests, and fails if one breaks a rule in rules.stet, causes
// a panic or gets a 500.
test "no sequence of requests breaks a rule" (seed: request_search.Seed) with scenarios {
  set_time_limit(120s)
  request_search.run(with_server, seed, set_up_shop)
}
