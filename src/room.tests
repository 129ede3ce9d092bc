import ./report { Household }

test "a move is filed with its lookalikes, and leaves nothing behind" {
  var room = Room.new()
  for id, age in [30, 35, 90] {
    household = Household("a {id}", "b")
    move = Move {
      id,
      person: id,
      household,
      age,
      origin: ["Gotlands län"],
      destination: ["Skåne län"],
      arrived: Clock.monotonic(),
    }

    room.add(move)
  }

  groups = Level.all.map(level => room.crowd_of(1, level).choose(1, 0s, Clock.monotonic()) else [])
  expect groups == [[1], [1], [0, 1], [0, 1], [0, 1], [0, 1], [0, 1, 2], [0, 1, 2]]

  expect room.ids_of(1) == [1] and room.ids_of(3) == []

  for id in [1, 2, 0] { room.remove(id) }
  expect room.size() == 0 and room.layers.all(layer => layer.crowds.is_empty())
  expect room.ids_by_person.is_empty()
}
