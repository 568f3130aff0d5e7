// Follows a path that may be a symbolic link.
import file_details
import io

// Returns the file that a write to `path` would reach. A link into a missing folder fails with
// `missing`, where the library says `denied`.
pub fn resolve(path: Path) -> Path {
  file_details.resolve_link(path) catch e {
    fail if e.reason is :denied and io.stat(path) is none { io.error(path, :missing) } else { e }
  }
}
