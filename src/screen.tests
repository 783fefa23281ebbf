// These tests play the screen's bytes on a terminal emulator, and read what it shows.
import unicode
import extra/tui

type Projector { screen: Screen, pane: tui.Pane }

fn Projector.new() -> Projector {
  Projector { screen: Screen.new(Window { columns: 70, rows: 6 }), pane: tui.Pane.new(70, 6, 0) }
}

fn Projector.show(edit self, output: [u8]) -> List<Text> {
  @screen.add_output(output)
  @rows()
}

fn Projector.rows(edit self) -> List<Text> {
  _ = @pane.push(@screen.flush())
  rows_of(@pane)
}

fn rows_of(pane: tui.Pane) -> List<Text> {
  pane.frame(0).text().split('\n').map(row => copy row.trim_end())
}

table Leftover | output: Str {
  nothing      | ""
  half_a_code  | "\u{1b}[3"
  half_a_title | "\u{1b}]0;tit"
  full_screen  | "\u{1b}[?1049h\u{1b}[2;3rmenu"
  line_drawing | "\u{1b}(0"
  origin_mode  | "\u{1b}[?6h"
  half_a_frame | "\u{1b}[?2026hframe"
  many_lines   | "1\r\n2\r\n3\r\n4\r\n5\r\n6\r\n7"
}

test "the notice is seen, whatever the live command left behind" {
  var projector = Projector()
  _ = projector.show(each(Leftover.all).output)
  projector.screen.announce_takeover("A")
  rows = projector.show("next")
  at = rows.find(`=== The offline stand-in has taken over, after "A" ===`) else panic("no notice")
  expect rows[at + 1] == "next" and rows[5] == label and not projector.pane.is_updating()
}

test "a recording's notice and label say so" {
  var projector = Projector()
  projector.screen.announce_takeover("A", plays_recording: true)
  rows = projector.show("next")
  expect rows.has(`=== This is a recording: the stand-in has taken over, after "A" ===`)
  expect rows[5].contains("a recording")
}

test "after a switch, pasting and focus send what they would in a new terminal" {
  var projector = Projector()
  _ = projector.show("\u{1b}[?{each(1004, 2004)}h")
  projector.screen.announce_takeover(none)
  _ = projector.rows()
  event = each(tui.Event.paste("blog"), :focus_gained, :focus_lost)
  expect projector.pane.encode_event(event, 0, 0)
    == tui.Pane.new(70, 6, 0).encode_event(event, 0, 0)
}

table Action   | output: Str {
  line         | "text\r\n"
  long_line    | "é123456789012345678901234567890123456789012345678901234567890123456789012345"
  clear        | "\u{1b}[H\u{1b}[2J"
  clear_below  | "\u{1b}[J"
  no_margins   | "\u{1b}[r"
  reset        | "\u{1b}c"
  enter_screen | "\u{1b}[?1049h"
  leave_screen | "\u{1b}[?1049l"
  enter_old    | "\u{1b}[?47h"
  leave_old    | "\u{1b}[?47l"
  enter_hidden | "\u{1b}[?25;1047h"
  all_rows     | "\u{1b}[1;6r"
  from_second  | "\u{1b}[2r"
  few_rows     | "\u{1b}[1;3r"
  to_last_row  | "\u{1b}[5;1H"
  to_bottom    | "\u{1b}[999;3H"
  to_row       | "\u{1b}[6d"
  down         | "\u{1b}[9B"
  erase_line   | "\u{1b}[2K"
  delete_line  | "\u{1b}[M"
}

test "the label stays, however the stand-in scrolls or clears" (actions: List<Action>, split: u8) {
  var projector = Projector()
  _ = projector.show(each(Leftover.all).output)
  projector.screen.announce_takeover(none)
  output = actions.map(action => action.output).join("")
  for chunk in output.bytes.chunks(Int(split) % 40 + 1) {
    rows = projector.show(chunk)

    // Text from below narrow margins can only be drawn over, which has to wait for a sequence's
    // end.
    if actions.has(:few_rows) and not projector.screen.parser.is_at_boundary() { continue }
    expect rows[5] == label
  }
}

test "above the label, the stand-in looks as it would in a window of its own" (
  actions: List<Action>,
) {
  // From below its margins, a cursor can go on to the label's row, and no program is told of that.
  drawing = actions.filter(action => action is not :few_rows).map(action => action.output).join("")
  output = "\u{1b}cone\r\n\u{1b}7\u{1b}[r\u{1b}8two{drawing}end"
  var projector = Projector(), alone = tui.Pane.new(70, 5, 0)
  projector.screen.announce_takeover(none)
  _ = alone.push(output)
  expect projector.show(output)[..5] == rows_of(alone)[..5]
}

test "the label stays if the stand-in is a recording of the whole window" {
  var projector = Projector()
  projector.screen.announce_takeover(none)
  expect projector.show("\u{1b}[1;6r" + "text\r\n".repeat(9))[5] == label
}

test "the label stays if a cursor that got on to its row is restored there later" {
  var projector = Projector()
  projector.screen.announce_takeover(none)
  for action in [
    Action.few_rows,
    :to_last_row,
    :down,
    :enter_old,
    :no_margins,
    :leave_screen,
    :line,
  ] {
    expect projector.show(action.output)[5] == label
  }
}

test "the label moves when the window is resized" {
  var projector = Projector()
  projector.screen.announce_takeover(none)
  _ = projector.show("1\r\n2\r\n3\r\n4\r\n5")
  rows = each(4, 9)
  projector.pane.resize(70, rows)
  projector.screen.resize(Window { columns: 70, rows })
  seen = projector.rows()
  expect seen.find(label) == rows - 1 and seen.has("5")
}

test "at the end, a reminder replaces the label, and the shell gets every row" {
  var projector = Projector()
  projector.screen.announce_takeover(none)
  projector.screen.close()
  rows = projector.rows()
  expect rows.has("=== That was the offline stand-in ===") and not rows.has(label)
  expect projector.show("\r\n".repeat(6) + "$")[5] == "$"
}

test "a hint leaves no trace in the output" {
  var projector = Projector()
  _ = projector.show("45%\r")
  projector.screen.set_hint("hint")
  expect projector.rows()[0] == " [hint] 45%"
  expect projector.show("5")[0] == "5 [hint] 5%"
  projector.screen.set_hint("")
  expect projector.rows()[0] == "55%"
}

test "a pipe gets no hint, label or codes" {
  var screen = Screen.new(none)
  screen.set_hint("hint")
  expect screen.flush().is_empty()
  screen.announce_takeover(none)
  screen.add_output("\u{1b}[2J")
  expect screen.flush()
    == "\r\n=== The offline stand-in has taken over, from the start ===\r\n\u{1b}[2J"
}

table Stroke  | output: Str {
  letter      | "x"
  bar         | "###############"
  accented    | "é"
  wide        | "世界"
  color       | "\u{1b}[32m"
  tab         | "\t"
  back        | "\u{8}"
  to_start    | "\r"
  new_line    | "\r\n"
  left        | "\u{1b}[9D"
  right       | "\u{1b}[30C"
  to_column   | "\u{1b}[56G"
  to_corner   | "\u{1b}[6;70H"
  erase       | "\u{1b}[K"
  status      | "\u{1b}7\u{1b}[Hstatus\u{1b}8"
  no_wrapping | "\u{1b}[?7l"
  paste_marks | "\u{1b}[?2004h"
  wrapping    | "\u{1b}[?7h"
}

type Width = Int where 0 <= it <= 70

test "the whole hint is seen wherever the cursor is, and later output lands where it would have" (
  strokes: List<Stroke>,
  drawn_width: Width,
) {
  bar = each("0".repeat(drawn_width), "", "\r" + "0".repeat(70), "\r{"0".repeat(70)}\u{1b}[m")
  output = strokes.map(stroke => stroke.output).join("") + bar
  var projector = Projector(), alone = tui.Pane.new(70, 6, 0)
  _ = projector.show(output)
  projector.screen.set_hint("Ctrl-T to switch")
  expect projector.rows().any(row => row.contains("[Ctrl-T to switch]"))
  projector.screen.set_hint("switching soon")
  expect projector.rows().any(row => row.contains("[switching soon]") and not row.contains("Ctrl"))

  // The end of a row may have been covered, so only that may be missing.
  projector.screen.set_hint("")
  _ = alone.push("{output}@")
  for at, row in projector.show("@") {
    seen = cells_of(row)
    for column, wanted in cells_of(rows_of(alone)[at]) {
      is_covered = column + unicode.char_width(wanted) > 50 and wanted != '@'
      expect seen[column] == wanted or (is_covered and seen[column] == ' ')
    }
  }
}

fn cells_of(row: Str) -> List<Char> {
  var cells = List<Char>()
  for character in row.chars {
    cells.push(character)
    if unicode.char_width(character) == 2 { cells.push(' ') }
  }

  cells.grow_to(70, ' ')
  cells
}

test "a hint at the end of a row is taken back even if the window has been widened" {
  var projector = Projector()
  _ = projector.show("é".repeat(68))
  projector.screen.set_hint("hint")
  expect projector.rows()[0] == "é".repeat(62) + " [hint]"
  projector.pane.resize(90, 6)
  projector.screen.resize(Window { columns: 90, rows: 6 })
  projector.screen.set_hint("")
  expect projector.show("more")[0] == "é".repeat(68) + "more"
}
