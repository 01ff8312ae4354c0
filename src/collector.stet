// What happens to a record, from its arrival to the decision about its request.
import ./records { Record, RequestId }
import ./state { State }

pub fn receive(edit state: State, id: RequestId, take record: Record) {
  state.counts.receive()
  state.waiting.hold(id, record)
}
