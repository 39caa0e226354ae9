// Floods a camera's topic, so that its subscribers fall behind.
import ./clients { send }

pub const frame = "x".repeat(4_000)

// Has the sensor publish frames on `camera`, and returns how many copies it's told went out.
pub fn flood(frames: Size) -> Int {
  replies = send("sensor", List.filled(frames, "PUB camera {frame}").join("\n")).lines()
  expect replies.size == frames
  replies.sum(reply => reply.trim_prefix("OK ").to_int() else panic("it's a count"))
}

pub fn frame_lines(count: Size) -> Text {
  List.filled_by(count, at => "MSG {at + 1} camera camera {frame}\n").join("")
}
