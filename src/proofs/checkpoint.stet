// The lemmas that checkpoint.stet's claims rest on.
part of checkpoint

proof fn lines_join(a: [u8], b: [u8]) {
  require a.is_empty() or a.last() == '\n'
  claim whole_lines(a + b) == whole_lines(a) + whole_lines(b)
}

proof fn file_grows(contents: [u8], events: [Event], line: [u8], event: Event) {
  require is_file_of(contents, events), stands_for(line, event), not line.has('\n')
  claim is_file_of(contents + line + "\n", events + [event])

  lines_join(contents[heading.size..], line + "\n")
}

proof fn lines_after(contents: [u8], longer: [u8]) {
  require contents.starts_with(heading), contents.last() == '\n', contents.is_prefix_of(longer)
  claim longer.starts_with(heading)
  claim whole_lines(longer[heading.size..])
    == whole_lines(contents[heading.size..]) + whole_lines(longer[contents.size..])

  lines_join(contents[heading.size..], longer[contents.size..])
}

proof fn answer_stays(events: [Event], more: [Event], address: Str) {
  require events.is_prefix_of(more), last_answer_in(events, address) is not none
  claim last_answer_in(more, address) is not none

  if events.size < more.size { answer_stays(events, more[..more.size - 1], address) }
}

proof fn same_events(contents: [u8], events: [Event], found: [u8], end: Int, later: [Event]) {
  require is_file_of(contents, events), contents.is_prefix_of(found)
  require every line in whole_lines(found[contents.size..]) { not is_intact(line) }
  require 0 <= end <= found.size, is_file_of(found[..end], later)
  require are_read_as(whole_lines(found[heading.size..]), later)
  require every i, line in whole_lines(found[heading.size..]) {
    i < later.size or not is_intact(line)
  }

  claim later == events

  spec lines = whole_lines(found[heading.size..])
  lines_after(contents, found)
  lines_after(found[..end], found)
  prove if later.size < events.size { is_intact(lines[later.size]) }
}
