// The files and folders that a survey couldn't judge, and why.
import io

pub data Obstacle { name: Text, reason: Text }

pub spec fn is_noted(obstacles: [Obstacle], name: [u8]) -> Bool {
  any obstacle in obstacles { obstacle.name == name }
}

pub fn obstacle(name: Str, error: io.Error) -> Obstacle {
  claim result.name == name

  // The library's message starts with the path, which the report gives in its own way.
  reason = io.Error { ..error, path: "file" }.unquoted()
  Obstacle { name, reason: reason.trim_prefix("file: ") }
}
