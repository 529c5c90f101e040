// The terms that talk.stet's claims are written in. None of this runs. A term that asks about calls
// is about those made by the function whose claim uses it.
part of talk

// Lines

// A line's text is all of its bytes, except that a byte order mark isn't part of the first line.
spec fn text_of(bytes: [u8], line_number: Int) -> Text {
  has_mark = line_number == 1 and bytes.starts_with([0xEF, 0xBB, 0xBF])
  bytes[if has_mark { 3 } else { 0 }..].utf8_lossy()
}

// Only a client that has never opened a sheet, and sends an unknown command, is given up on.
spec fn Session.gives_up_on(self, line: Str) -> Bool {
  @latest_id is none and command.parse(line) fails :unknown_command
}

// Replies

spec fn is_pause(sent: [u8]) -> Bool { sent == "pause\n".bytes }

// A pause isn't a reply.
spec fn replies_sent() -> Int {
  Connection.send.calls.size - Connection.send(bytes: "pause\n".bytes).calls.size
}

// A command gets one reply, and a blank line or a comment gets none.
spec fn replies_owed(line: Str) -> Int {
  if command.parse(line) returns none { 0 } else { 1 }
}

spec fn ok_was_sent() -> Bool { Connection.send(bytes: "ok\n".bytes) called }

// Whether this may be sent now. An accepted stroke gets a plain `ok`, and any other command's `ok`
// is the one that running it gave.
spec fn is_true_reply(line: Str, sent: [u8]) -> Bool {
  is_pause_or_error = is_pause(sent) or sent.starts_with("error ")
  (is_pause_or_error or any Session.run returned reply { sent == reply.bytes })
    and if command.parse(line) returns some(:draw(_)) {
      if was_accepted() { sent == "ok\n".bytes } else { is_pause_or_error }
    }
}

// Sheets

spec fn was_opened(id: Str) -> Bool {
  any State.open(_, opened) returned _ { opened == id }
}

// Whether the session's sheet, if it has one, is the one that it had before or one that it opened.
spec fn Session.has_own_sheet(self, before: Session) -> Bool {
  if @sheet is some(sheet) { before.sheet?.id == sheet.id or was_opened(sheet.id) }
}

// Whether a sheet that was open still is, with the pen, style, scale and window that were last
// chosen. A window that's refused doesn't count.
spec fn Session.keeps_choices(self, earlier: Session, request: Command, is_refused: Bool) -> Bool {
  if earlier.sheet is some(before) and request is not :finish {
    @sheet is some(after)
      and after.id == before.id
      and after.pen == (if request is :pen(color) { color } else { before.pen })
      and after.style == (if request is :style(style) { style } else { before.style })
      and after.view.scale
        == (if request is :scale(scale) { some(scale) } else { before.view.scale })
      and after.view.window
        == (if not is_refused and request is :window(window) { window } else { before.view.window })
  }
}

// Whether this is the reply of the latest fetch, which was of the sheet that was named, or else of
// the session's latest.
spec fn Session.has_fetched(self, id: Text?, reply: Text) -> Bool {
  last fetch(_, asked) returned fetched and fetched == reply and (id else @latest_id) == asked
}

// Strokes

spec fn was_accepted() -> Bool { offer returned :done }

// Whether the stroke is the shape on this line, as it's drawn on the session's own sheet.
spec fn Session.is_own_stroke(self, line: Str, id: Str, stroke: Stroke) -> Bool {
  command.parse(line) returns some(:draw(shape))
    and @sheet is some(sheet)
    and id == sheet.id
    and sheet.view.stroke(sheet.pen, shape, sheet.style) returns made
    and identical(stroke, made)
}

// A shape that makes a stroke is always offered, unless a shutdown stops a graph's tracing.
spec fn OpenSheet.has_offered(self, shape: Shape) -> Bool {
  if @view.stroke(@pen, shape, @style) succeeds { offer called or make_stroke returned none }
}

spec fn Session.has_offered(self, request: Command) -> Bool {
  if request is :draw(shape) and @sheet is some(sheet) { sheet.has_offered(shape) }
}
