// The proofs stop where a message becomes a line, so these check that nothing is lost there.
import ./edits { Correction, NewNote, Place, Split, Step }

test "a message reads back as it was sent, from one line" (message: Message) {
  line = message.line()
  expect line.find('\n') == line.size - 1
  expect json.decode<Message>(line) == message
}

test "a request reads back as it was sent" (request: Request) {
  expect json.decode_strict<Request>(json.encode(request)) == request
}

test "the longest submission isn't too long to read" {
  far = Place { bar: max_bars, note: max_bars }
  wide = Meter { beats: 64, unit: 64 }
  step: Step = each(
    :split_bar(Split { at: far, first: wide, second: wide }),
    :remove_slur(Slur { from: far, to: far }),
    :insert_note(NewNote { at: far, pitch: "Bbb3", ticks: 64 * 80_640 }),
  )
  action = each(Edit.of(step), :correction(Correction { steps: List.filled(256, step) }))
  longest = Submission { id: "x".repeat(64), base: 1 << 56, action }
  expect json.encode(Request.submit(longest)).size < max_request_size
}
