// What a save does to a file, and how two saves of one file become one.

pub type Kind = replace | append
pub data Change { kind: Kind, bytes: List<u8> }

// What a file holds after this change, if it held `contents` before.
pub spec fn applied(change: Change, contents: [u8]) -> [u8] {
  match change.kind {
    :replace => change.bytes
    :append => contents + change.bytes
  }
}

// Makes this change do the work of `later` as well. Contents that `later` supersedes are freed.
pub fn Change.absorb(edit self, take later: Change) {
  // Whatever the file held, the combined change leaves what the two would have left in turn.
  claim every contents: List<u8> {
    applied(self, contents) == applied(old later, applied(old self, contents))
  }

  // An append loses no byte, and moves none.
  claim if (old later).kind is :append { @bytes == old @bytes + (old later).bytes }

  match later.kind {
    :replace => self = later
    :append => @bytes.extend(later.bytes)
  }
}
