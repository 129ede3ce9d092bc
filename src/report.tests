test "a report is read, and unknown fields are skipped" {
  line = `{"person":7,"age":34,"origin":"Åvägen 1","destination":"Torget 2","name":"Ann"}`
  expect parse(line) == Report { person: 7, age: 34, origin: "Åvägen 1", destination: "Torget 2" }
}

test "a bad field is refused by its name" {
  (field, line) = each(
    ("age", `{"person":7,"age":131,"origin":"a","destination":"b"}`),
    ("age", `{"person":7,"age":-1,"origin":"a","destination":"b"}`),
    ("person", `{"person":"7","age":34,"origin":"a","destination":"b"}`),
    ("origin", `{"person":7,"age":34,"origin":" ","destination":"b"}`),
    ("destination", `{"person":7,"age":34,"origin":"a"}`),
  )
  expect parse(line) fails e and e.path == field
}

const fields = `"person":7,"age":34,"origin":"a","destination":"b"`

test "a line with a withdraw field is a withdrawal, whatever else it has" {
  line = each(
    `{"withdraw":0}`,
    `{"\u0077ithdraw":0}`,
    `{"withdraw":0,"age":985,"age":null}`,
    `{` + fields + `,"withdraw":0}`,
  )
  expect parse_line(line) == :withdrawal(0)
}

test "a withdraw field that isn't a person's number is refused, even in a good report" {
  value = each("null", "-1", `"7"`, "1.5", "true", "[7]", "9223372036854775808", `7,"withdraw":7`)
  expect parse_line(`{` + fields + `,"withdraw":` + value + "}") fails e and e.path == "withdraw"
}

test "a report may have the word withdraw anywhere else" {
  line = `{` + fields + each(`,"note":{"withdraw":7}}`, `,"note":"withdraw"}`, `,"withdrawn":7}`)
  expect parse_line(line) == :report(parse(line))
}
