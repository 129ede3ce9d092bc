test "a report is read, and unknown fields are skipped" {
  line = `{"person":7,"age":34,"origin":"Åvägen 1","destination":"Torget 2","name":"Ann"}`
  expect parse(line) == Report { person: 7, age: 34, origin: "Åvägen 1", destination: "Torget 2" }
}

test "a bad field is refused by its name" {
  (field, line) = each(
    ("age", `{"person":7,"age":131,"origin":"a","destination":"b"}`),
    ("age", `{"person":7,"age":-1,"origin":"a","destination":"b"}`),
    ("person", `{"person":"7","age":34,"origin":"a","destination":"b"}`),
    ("origin", `{"person":7,"age":34,"origin":" ","destination":"b"}`),
    ("destination", `{"person":7,"age":34,"origin":"a"}`),
  )
  expect parse(line) fails e and e.path == field
}
