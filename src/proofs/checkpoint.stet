// The lemmas that checkpoint.stet's claims rest on.
part of checkpoint

proof fn lines_join(a: [u8], b: [u8]) {
  require a.is_empty() or a.last() == '\n'
  claim whole_lines(a + b) == whole_lines(a) + whole_lines(b)

  if not a.is_empty() {
    prove a + b == a[..a.size - 1] + ['\n'] + b
    prove a == a[..a.size - 1] + ['\n'] + []
    parts_join(a[..a.size - 1], '\n', b)
    parts_join(a[..a.size - 1], '\n', [])
  }
}

proof fn one_line(line: [u8]) {
  require not line.has('\n')
  claim whole_lines(line).size == 0
  claim whole_lines(line + "\n") == [line]

  parts_join(line, '\n', [])
}

proof fn first_line(text: [u8]) {
  claim if text.cut('\n') is (line, some(after)) {
    whole_lines(text) == [line] + whole_lines(after)
  } else {
    whole_lines(text).size == 0
  }

  one_line(text.cut('\n').0)
  if text.cut('\n') is (line, some(after)) {
    prove text == line + "\n" + after
    lines_join(line + "\n", after)
  }
}

proof fn file_grows(contents: [u8], events: [Event], line: [u8], event: Event) {
  require is_file_of(contents, events), stands_for(line, event), not line.has('\n')
  claim is_file_of(contents + line + "\n", events + [event])

  one_line(line)
  lines_join(contents[heading.size..], line + "\n")
  prove (contents + line + "\n")[heading.size..] == contents[heading.size..] + (line + "\n")
}

proof fn lines_after(contents: [u8], longer: [u8]) {
  require contents.starts_with(heading), contents.last() == '\n', contents.is_prefix_of(longer)
  claim longer.starts_with(heading)
  claim whole_lines(longer[heading.size..])
    == whole_lines(contents[heading.size..]) + whole_lines(longer[contents.size..])

  prove longer[heading.size..] == contents[heading.size..] + longer[contents.size..]

  lines_join(contents[heading.size..], longer[contents.size..])
}

proof fn has_a_line(text: [u8]) {
  require text.last() == '\n'
  claim whole_lines(text).size > 0

  first_line(text)
}

proof fn answer_stays(events: [Event], more: [Event], address: Str) {
  require events.is_prefix_of(more), last_answer_in(events, address) is not none
  claim last_answer_in(more, address) is not none

  if events.size < more.size {
    answer_stays(events, more[..more.size - 1], address)
  } else {
    prove events == more
  }
}

proof fn same_events(contents: [u8], events: [Event], found: [u8], end: Int, later: [Event]) {
  require is_file_of(contents, events), contents.is_prefix_of(found)
  require every line in whole_lines(found[contents.size..]) { not is_intact(line) }
  require 0 <= end <= found.size, is_file_of(found[..end], later)
  require are_read_as(whole_lines(found[heading.size..]), later)
  require every i, line in whole_lines(found[heading.size..]) {
    i < later.size or not is_intact(line)
  }

  claim later == events

  spec lines = whole_lines(found[heading.size..])
  lines_after(contents, found)
  lines_after(found[..end], found)
  prove every i, event in events { stands_for(lines[i], event) }
  prove every i, event in later { stands_for(lines[i], event) }
  prove if later.size > events.size { is_intact(lines[events.size]) }
  prove if later.size < events.size { is_intact(lines[later.size]) }
  prove later.size == events.size
}
