import ./samples

const sample = `{"trainee": "Trainee 7", "findings": [{"kind": "stud", "at_mm": [420, 150]}]}`

fn complaint(good: Str, bad: Str) -> Text {
  _ = parse(sample.replace(good, bad)) catch e { return "{e}" }
  "accepted"
}

test "reads a report, with findings of any kind or with none" {
  kind = each(Kind.all)
  expect parse(sample.replace("stud", kind.name))
    == Report { trainee: "Trainee 7", findings: [Finding { kind, at_mm: (420, 150) }] }
  expect parse(`{"trainee": "Kim", "findings": []}`).findings.is_empty()
}

test "every field is needed, and no other is allowed" {
  expect complaint(`"trainee": "Trainee 7", `, "") == `"trainee": is needed`
  expect complaint(`, "findings": [{"kind": "stud", "at_mm": [420, 150]}]`, "")
    == `"findings": is needed`
  expect complaint(`"kind": "stud", `, "") == `"findings[0].kind": is needed`
  expect complaint(`, "at_mm": [420, 150]`, "") == `"findings[0].at_mm": is needed`
  expect complaint(`"trainee"`, `"date": 1, "trainee"`)
    == "line 1: the name at column 2 isn't allowed here"
  expect complaint(`"kind"`, `"note": 1, "kind"`).ends_with("isn't allowed here")
}

test "says which value is wrong" {
  expect complaint("stud", "mouse").starts_with(`"findings[0].kind": `)
  expect complaint("420, 150", each("420", "420, 150, 0", "420.5, 150", `"420", 150`))
    .starts_with(`"findings[0].at_mm`)
  expect complaint("Trainee 7", each("", " ", `a\nb`))
    == `"trainee": must be one line, and not blank`
}

test "the edges are on the picture, and the first finding beyond them is the one named" {
  described = Description { ..samples.winter_wall([]), width_mm: 300 }
  corners = [(0, 0), (300, 0), (0, 200), (300, 200)].map(at_mm => Finding { kind: :gap, at_mm })
  expect Report { trainee: "Kim", findings: corners }.first_stray(described) is none

  at_mm = each((-1, 0), (0, -1), (301, 0), (0, 201), (Int.max_value(), Int.min_value()))
  stray = Finding { kind: :gap, at_mm }
  expect Report { trainee: "Kim", findings: corners + [stray, stray] }.first_stray(described) == 4
}
