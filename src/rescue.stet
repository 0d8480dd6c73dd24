// Keeps a plan that couldn't be saved in a new file, beside its own or else in the home folder.
import io
import settings

// Returns the rescue file's path, or none if neither folder can take it.
pub fn write(plan_path: Path, contents: Str) -> Path? {
  // No file is ever replaced.
  claim never uses files except [io.save_new]
  claim if result is some(path) { io.save_new(path, contents.bytes) returned _ }

  write_numbered(plan_path, contents) else write_numbered(try in_home(plan_path), contents)
}

fn in_home(path: Path) -> Path? {
  home = try (settings.path("HOME") catch _ { none })
  "{home}/{try path.name()}"
}

fn write_numbered(stem: Path, contents: Str) -> Path? {
  claim if result is some(path) { io.save_new(path, contents.bytes) returned _ }

  var number = 0
  loop {
    number += 1
    path: Path = "{stem}.rescue-{number}"
    io.save_new(path, contents, wait: 1s) catch e {
      if e.reason is :exists { continue }
      return none
    }

    return path
  }
}
