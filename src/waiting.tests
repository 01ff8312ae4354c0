import ./records { Outcome }

test "a request is charged for each copy of its id and its text, and gives all of that back" {
  id: RequestId = "x".repeat(each(1, 128))
  var waiting = WaitingRoom()
  waiting.hold(id, :log(:info, "note"), Moment.epoch())
  expect waiting.bytes == (512 + 2 * id.size) + (256 + id.size + 4)

  first = waiting.bytes
  waiting.hold(id, :end(Outcome { endpoint: "/cart", status: :ok, ms: 1 }), Moment.epoch())
  expect waiting.bytes - first == 256 + id.size + 5

  _ = waiting.release(id)
  expect waiting.bytes == 0
}
