import ./samples

test "a plan reads back as it was saved" (seed: u64) {
  plan = samples.random_plan(seed)
  expect decode(encode(plan)) == plan
}

test "boards read back as they were saved" (seed: u64) {
  plan = samples.with_random_boards(samples.random_plan(seed), seed)
  expect decode(encode(plan)) == plan
}

test "any names and numbers read back" (check: Check, name: Name, frequency: Amount, fix: Line) {
  var plan = Plan.new()
  plan.add_check(check)
  plan.add_fault(Fault { name, frequency, fix })
  expect decode(encode(plan)) == plan
}

test "results and steps keep their checks after another check is deleted" {
  var plan = samples.nested()
  plan.remove_check(samples.look)
  expect encode(decode(encode(plan))) == encode(plan)
}

const small = `
  {"checks":[{"name":"A","minutes":1,"power":"required"},
  {"name":"B","minutes":2,"power":"powered"}],
  "faults":[{"name":"F","frequency":3,"passing":["A"],"failing":["B"]}],
  "tree":["A",null,"B",null,null]}
  `

fn complaint(original: Str, replacement: Str) -> Text {
  _ = decode(small.replace(original, replacement)) catch damaged { return damaged.reason }
  "accepted"
}

test "a file that breaks a rule is refused, with the reason" {
  expect complaint("F", "G") == "accepted"
  expect complaint(`null,"B",null`, `"B",null,null`).contains(`"B" needs power`)
  expect complaint(`null,"B"`, `null,"A"`).contains("done twice")
  expect complaint(`"B",null`, `"B","B",null,null`).contains("more steps than")
  expect complaint(`["B"]`, `["A"]`).contains("both passes and fails")
  expect complaint(`["B"]`, `["C"]`).contains(`no check named "C"`)
  expect complaint("null,null", "null").contains("stops before")
  expect complaint("null,null", "null,null,null").contains("goes on after")
  expect complaint(`"name":"B"`, `"name":"a"`).contains("already taken")
  expect complaint(":3", ":0").contains("frequency")
  expect complaint(`"F"`, `"F\n"`).contains("control characters")
  expect complaint("passing", "pasing").contains("isn't known to this version")
}

const two_boards = `
  "boards":[{"serial":"S1"},
  {"serial":"S2","fault":"F",
  "readings":[{"check":"A","outcome":"passed"},{"check":"B","outcome":"failed"}]}],
  `

fn board_complaint(original: Str, replacement: Str) -> Text {
  complaint(`"tree"`, two_boards.replace(original, replacement) + `"tree"`)
}

test "a file whose boards break a rule is refused, with the reason" {
  expect board_complaint("S2", "S3") == "accepted"
  expect board_complaint("S2", "s1").contains("already taken")
  expect board_complaint("failed", "passed").contains(`board S2, which has "F" and passed "B"`)
  expect board_complaint(`"F"`, `"G"`).contains(`no fault named "G"`)
  expect board_complaint("S2", " ").contains("can't be blank")
  expect board_complaint(`"B"`, `"A"`).contains("done twice")
  expect board_complaint(`"B"`, `"C"`).contains(`no check named "C"`)
}
