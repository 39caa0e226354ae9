// The ids that each run gives its messages.
import server/scenarios { close, kill, move_clock, power_loss, send_sigterm, start }
import ../main { with_flags }
import ../testing/clients { receive, send, sign_in, subscribe }
import ../testing/received { message_ids }

with scenarios

// Connects a timer and a sensor, and returns the ids of the ticks that the timer is sent.
fn send_ticks(count: Size) -> List<Int> {
  subscribe("timer", "tick normal")
  sign_in("sensor")
  expect send("sensor", List.filled(count, "PUB tick").join("\n")) == "OK 1\n".repeat(count)
  message_ids(receive("timer"))
}

fn restart() {
  start([])
  for client in ["timer", "sensor"] { close(client) }
}

test "a timer that answers nine ids from before a restart isn't taken for a loop" {
  with_flags([], () => {
    old_ids = send_ticks(9)
    restart()
    sign_in("owner")
    _ = send_ticks(1)
    for id in old_ids {
      expect send("timer", "REACT {id} tick").starts_with("OK 1 untraced\nMSG ")
    }

    expect send("owner", "LOOPS") == "OK 0\n"
  })
}

type Stop = shutdown | crash | power_cut
type TickCount = Int where 1 <= it <= 20

// A hub with no battery can start with its clock at any time, even that of an earlier start.
type ClockAtStart = right | as_at_first_start | hours_off(i8)

test "however the broker is restarted, no id from an earlier run is known" (
  runs: [(TickCount, Stop, ClockAtStart); 3],
) {
  with_flags([], () => {
    first_start = Clock.now()
    var old_ids = List<Int>()
    for (count, stop, clock) in runs {
      ids = send_ticks(count)
      expect 1 <= ids[0] < 1 << 52 and ids == List.filled_by(count, at => ids[0] + at)
      for id in old_ids { expect send("timer", "REACT {id} log") == "OK 0 untraced\n" }

      expect send("timer", "REACT {ids[0]} log") == "OK 0\n"
      old_ids += ids
      match stop {
        :shutdown => send_sigterm()
        :crash => kill()
        :power_cut => power_loss()
      }

      match clock {
        :right => {}
        :as_at_first_start => move_clock(first_start - Clock.now())
        :hours_off(hours) => move_clock(1h * Int(hours))
      }

      restart()
    }
  })
}

test "ids can be made to start as high as 2^52 - 1, and go up from there" {
  with_flags(["--first-id", "4503599627370495"], () => {
    expect send_ticks(2) == [4_503_599_627_370_495, 4_503_599_627_370_496]
    expect send("timer", "REACT 4503599627370496 log") == "OK 0\n"
  })
}
