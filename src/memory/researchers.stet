// Turns researchers away when memory is short, so that they can't make a hold or a sweep fail.
import error
import server/http { Request, Response }
import server/slots
import /src/access { Role }
import /src/state { database }
import /src/wire { largest_body_bytes }
import ./levels

// A body of this size is small beside what its connection takes.
const small_body_bytes = 4_096

fn too_busy() -> error.Error {
  error.with_retry_after(error.unavailable("memory is short"), 1s)
}

// An order for `http.serve`. Unlike a handler, it can refuse a request before its body is read.
pub data GiveWay {}

pub GiveWay is http.Order<Text> {
  fn answer(self, edit arrived: http.Arrived<Text>, steps: http.OrderSteps<Text>) -> Response {
    body = body_bytes(arrived.request())
    is_crowded = levels.is_past(:researchers_refused)
    gives_way = (is_crowded or small_body_bytes < body <= largest_body_bytes)
      and arrived.caller() is some(id)
      and database.members().get(id)?.role == Role.researcher.code
    if gives_way {
      if is_crowded { fail too_busy() }
      arrived.require_path()
      _ = arrived.require_route()

      // Many large bodies could be let in before any of them showed in a measurement.
      spare = Size(max(levels.left_under(:nothing_spare), 0))
      read = slots.run_when_free_by_size("bodies", body, spare / 2, 0s, () => {
        arrived.read_body(steps, largest_body_bytes)
      })

      if read is none { fail too_busy() }
    }

    http.UsualOrder {}.answer(edit arrived, steps)
  }
}

// One that's sent in chunks doesn't give its size, so it counts as the largest.
fn body_bytes(request: Request) -> Size {
  if request.header("transfer-encoding") is not none { return largest_body_bytes }
  length = request.header("content-length") else return 0
  Size.of(length.to_int() else return 0) else 0
}
