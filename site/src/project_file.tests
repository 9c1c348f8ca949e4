import ./fixtures { body, drawn, dressed, figure, tip_of }
import ./sample/sample

test "a project reads back as it was written" {
  original = each(sample.project(), dressed(figure()), Project.blank())
  expect read(write(original)) == original
}

test "a file that's been damaged by hand is refused" {
  (good, bad) = each(
    (`"origin":{"x":0`, `"origin":{"x":0.5`),
    (`"origin":{"x":0`, `"origin":{"x":9223372036854775807`),
    (`"pivot":{"x":1`, `"pivot":{"x":-9223372036854775808`),
    (`"depth":0`, `"depth":1`),
    (`"next_id":5`, `"next_id":4`),
    (`"poses":["Rest"]`, `"poses":["Rest","Run"]`),
    (`"artist":"Ana"`, `"artist":" "`),
    ("#323232", "#32323200"),
  )
  text = write(dressed(figure()))
  expect text.contains(good) and read(text.replace(good, bad)) is none
}

test "a project with hundreds of parts reads back" {
  var large = dressed(figure())
  for _ in 0..300 { _ = large.rig.add(drawn("Hat", "Eva", "1"), tip_of(body)) }
  expect read(write(large)) == large
}

test "a refused file is told which limit it's beyond" {
  (good, bad, flaw) = each(
    (`"depth":0`, `"depth":1`, Flaw.damaged),
    (`"origin":{"x":0`, `"origin":{"x":1000001`, Flaw.large_number),
    (`"next_id":5`, `"next_id":1000001`, Flaw.large_number),
    (`"pivot":{"x":1`, `"pivot":{"x":-32`, Flaw.stray_point),
    (`"at":{"x":3`, `"at":{"x":32`, Flaw.stray_point),
    (`"artist":"Ana"`, `"artist":" "`, Flaw.no_artist),
    ("#323232", "#32323200", Flaw.translucent),
  )
  _ = parse(write(dressed(figure())).replace(good, bad)) catch found {
    expect found == flaw
    return
  }

  panic("the file should be refused")
}

test "a part can have 500 parts above it, and no more" {
  var deep = dressed(figure()), last = body
  for _ in 0..500 { last = deep.rig.add(drawn("Link", "Eva", "1"), tip_of(last)) }
  expect flaw_in(deep) is none
  _ = deep.rig.add(drawn("Link", "Eva", "1"), tip_of(last))
  expect flaw_in(deep) == :too_deep
}
