// Describes versions of a scan by their text. It hashes that itself, and not as the server does.
import sha256
import ../scan { Contents, Label }

pub fn contents_of(text: Str) -> Contents {
  Contents { length: text.size, checksum: sha256.sha256(text) }
}

pub fn label_of(text: Str, generation: Size = 1, is_finished: Bool = false) -> Label {
  Label { generation, contents: contents_of(text), is_finished }
}
