// A path such as /dev/stdout names one of the launcher's descriptors. Linux then opens that
// descriptor's file anew, whoever opened the descriptor and however they did.

import ./failure { Failure, about }
import ./kernel { Descriptors }
import ./layout { Fd }

const max_links = 40  // Linux refuses a path that has more.

// Whether `path` has been found to name a descriptor that appends, or found not to.
pub spec fn was_found(path: [u8], appends: Bool) -> Bool {
  any find(_, asked) returned named {
    asked == path
      and if named is some(fd) {
        any Descriptors.describe(described) returned facts {
          described == fd and facts.is_appending == appends
        }
      } else {
        not appends
      }
  }
}

// The descriptor that `path` names, if any. Fails if it leads to or through one that the launcher
// wasn't given. Any other fault in it is left for the open to find.
pub fn find(label: Str, path: [u8]) -> Fd? {
  claim if succeeds and result is some(fd) { fd <= 2 or Descriptors.is_inherited(fd) returned true }
  claim succeeds or fails Failure { exit_code: 125, .. }

  var folder = List<u8>(), rest = List<List<u8>>(), links = 0
  turn_to(path, edit folder, edit rest)
  while rest.pop() is some(name) {
    entry = concat([folder, name])
    if about(label, () => descriptor_at(folder, name)) is some(fd) {
      if fd > 2 and not Descriptors.is_inherited(fd) {
        fail Failure { message: "{label}: descriptor {fd} isn't open" }
      }

      if rest.is_empty() { return fd }
    } else if about(label, () => Descriptors.read_link(entry)) is some(target) {
      links += 1
      if links > max_links { return none }
      turn_to(target, edit folder, edit rest)
      continue
    }

    folder = concat([entry, "/"])
  }

  none
}

// Makes `path` the next thing to walk. `folder` is empty or ends with a slash, and `rest` has the
// next name last.
fn turn_to(path: [u8], edit folder: List<u8>, edit rest: List<List<u8>>) {
  if path.starts_with("/") { folder = ['/'] }
  for name in reverse path.split('/').list() {
    if not name.is_empty() and name != ".".bytes { rest.push(name) }
  }
}

fn descriptor_at(folder: [u8], name: [u8]) -> Fd? {
  fd = try Fd.of(try name.parse_digits(10))
  if Descriptors.is_own_table(concat([folder, "."])) { fd } else { none }
}
