// An email's text, written a line at a time, so that claims can say which lines a reader finds.

// A line that names a sample, or says that one has no merit.
pub spec fn is_landmark(line: [u8]) -> Bool {
  line.starts_with("Sample: ") or line.starts_with("No merit: ")
}

// The text's landmarks, in order.
pub spec fn outline(text: [u8]) -> [[u8]] {
  opaque
  text.parts('\n').filter(line => is_landmark(line))
}

// None of the lines can be taken for a landmark, or hides one behind a line break.
pub spec fn are_details(lines: [Text]) -> Bool {
  every line in lines { not line.bytes.has('\n') and not is_landmark(line.bytes) }
}

pub type Draft { pub readonly text: Text }
  claim @text.size == 0 or @text[@text.size - 1] == '\n'

pub fn Draft.new() -> Draft {
  claim outline(result.text) == []

  Draft { text: "" }
}

pub fn Draft.add_line(edit self, line: Str) {
  proved require not line.bytes.has('\n')

  claim outline(@text) == outline(old @text) + if is_landmark(line) { [line.bytes] } else { [] }

  proof one_more_line(@text, line)
  @text.add("{line}\n")
}

pub fn Draft.add_details(edit self, lines: [Text]) {
  proved require are_details(lines)

  claim outline(@text) == outline(old @text)

  for line in lines { @add_line(line) }
}

proof fn one_more_line(text: [u8], line: [u8]) {
  require text.size == 0 or text[text.size - 1] == '\n'
  require not line.has('\n')

  claim outline(text + line + "\n") == outline(text) + if is_landmark(line) { [line] } else { [] }

  prove (line + "\n").parts('\n') == [line, ""]
  prove outline(line + "\n") == if is_landmark(line) { [line] } else { [] }

  if text.size > 0 {
    earlier = text[..text.size - 1]
    prove text == earlier + "\n"
    parts_join(earlier, '\n', line + "\n")
  }
}
