// The lemmas that checkpoint.stet's claims rest on.
part of checkpoint

proof fn lines_join(a: [u8], b: [u8]) {
  require a.is_empty() or a.last() == '\n'
  claim whole_lines(a + b) == whole_lines(a) + whole_lines(b)

  if not a.is_empty() {
    prove a + b == a[..a.size - 1] + ['\n'] + b
    prove a == a[..a.size - 1] + ['\n'] + []
    parts_join(a[..a.size - 1], '\n', b)
    parts_join(a[..a.size - 1], '\n', [])
  }
}

proof fn one_line(line: [u8]) {
  require not line.has('\n')
  claim whole_lines(line).size == 0
  claim whole_lines(line + "\n") == [line]

  parts_join(line, '\n', [])
}

proof fn first_line(text: [u8]) {
  claim if text.cut('\n') is (line, some(after)) {
    whole_lines(text) == [line] + whole_lines(after)
  } else {
    whole_lines(text).size == 0
  }

  one_line(text.cut('\n').0)
  if text.cut('\n') is (line, some(after)) {
    prove text == line + "\n" + after
    lines_join(line + "\n", after)
  }
}

proof fn file_grows(contents: [u8], events: [Event], line: [u8], event: Event) {
  require is_file_of(contents, events), stands_for(line, event), not line.has('\n')
  claim is_file_of(contents + line + "\n", events + [event])

  one_line(line)
  lines_join(contents[heading.size..], line + "\n")
  prove (contents + line + "\n")[heading.size..] == contents[heading.size..] + (line + "\n")
}
