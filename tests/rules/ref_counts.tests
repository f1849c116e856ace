import inspector { Report, Snapshot, header }
import ../support/reports { consequences, outline }

fn inspect_sprites(shown: [Int], texture_of: [Int], users: [Int]) -> Report {
  var snapshot = Snapshot("scene")
  sprites = snapshot.pool("sprite", texture_of.size)
  textures = snapshot.pool("texture", users.size)
  snapshot.link_list(header, "shown", :owns, sprites, _ => copy shown)
  texture = snapshot.link(sprites, "texture", :shares, textures, at => texture_of[at])
  snapshot.ref_count(snapshot.number(textures, "users", at => users[at]), [texture])
  snapshot.inspect()
}

test "right counts are sound" {
  expect inspect_sprites([0, 1, 2], [0, 1, 0], [2, 1]).is_sound()
}

test "a count that's too low or too high is found" {
  report = inspect_sprites([0, 1, 2], [0, 1, 0], [1, 2])
  expect report.findings.map(finding => finding.cause.message) == [
    "texture[0].users is 1, but 2 links lead there",
    "texture[1].users is 2, but 1 link leads there",
  ]
}

test "a count that includes a leaked user is a consequence of the leak" {
  report = inspect_sprites([0], [0, 0], [2])
  expect outline(report) == ["leaked at sprite[1]: "]
  expect consequences(report) == ["wrong_ref_count at texture[0]"]
}

test "a count that includes a bad link is a consequence of that link" {
  report = inspect_sprites([0, 1], [0, 7], [2])
  expect outline(report) == ["out_of_range at sprite[1]: sprite[1].texture"]
  expect consequences(report) == ["wrong_ref_count at texture[0]"]
}

test "where counts are all that's wrong, they're the suspects, even if a link was moved" {
  expect outline(inspect_sprites([0, 1, 2], [1, 1, 0], [2, 1])) == [
    "wrong_ref_count at texture[1]: texture[1].users",
    "wrong_ref_count at texture[0]: texture[0].users",
  ]
}
