// The failure for a file or a folder that's there, but that the wall can't work with.

pub data Unusable { message: LogLine }

pub Unusable is Shown {
  fn text(self) -> LogLine { @message }
}
