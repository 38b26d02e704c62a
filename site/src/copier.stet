// The clipboard, behind a port of our own so that a test can have it refuse.

pub port Copier {
  write(text: Str) within 5s -> copied | refused
}

pub data WebCopier {}

pub WebCopier is Copier {
  fn write(self, text: Str) -> Copier.write {
    if await Clipboard.write(text) { :copied } else { :refused }
  }
}
