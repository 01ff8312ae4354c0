import ./records { Outcome }

test "a request is charged for each copy of its id and its text, and gives all of that back" {
  id: RequestId = "x".repeat(each(1, 128))
  var room = WaitingRoom()
  room.hold(id, :log(:info, "note"), Moment.epoch())
  expect room.bytes == (512 + 2 * id.size) + (256 + id.size + 4)

  first = room.bytes
  room.hold(id, :end(Outcome { endpoint: "/cart", status: :ok, ms: 1 }), Moment.epoch())
  expect room.bytes - first == 256 + id.size + 5

  _ = room.release(id)
  expect room.bytes == 0
}
