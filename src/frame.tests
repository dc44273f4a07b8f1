import extra/tui
import ./driver { Driver, after, escape, openers }
import ./samples { basic, long_names, of_le, sample }

// The open dialog's lines, without what's beside it. It's as tall as a screen of 24 rows.
fn Driver.dialog(self) -> List<List<Char>> {
  top = @lines[0].char_list()
  (some(first), some(last)) = (top.find('╭'), top.find('╮')) else panic("no dialog is open")
  @lines.map(line => copy line.char_list()[first..=last])
}

fn Driver.dialog_width(self) -> Size { @dialog()[0].size }

fn Driver.is_dialog_cut(self) -> Bool { @dialog().any(line => line.has('…')) }

test "at 200 columns, no row of the chain is cut" {
  var user = Driver.new(long_names, (200, 24))
  user.press("c")
  expect user.shows("10.0s {basic} only for {of_le} │") and not user.is_dialog_cut()
}

const sample_openers = openers("ll")

test "a dialog is 100 wide if its rows fit" {
  columns = each(80, 100, 101, 200)
  var user = Driver.new(sample, (columns, 24))
  user.press(each(sample_openers))
  expect user.dialog_width() == min(100, columns) and not user.is_dialog_cut()
}

test "a dialog whose rows don't fit grows until they do, or it fills the terminal" {
  var library = copy sample
  for name in ["Base", "Limits", "small"] {
    library = library.replace(name, name.pad_end(100, 'x'))
  }

  columns = each(80, 101, 400)
  var user = Driver.new(library, (columns, 24))
  user.press(each(sample_openers))
  if columns < 400 {
    expect user.dialog_width() == columns
  } else {
    expect 100 < user.dialog_width() < 400 and not user.is_dialog_cut()
  }
}

// Whether a terminal sends these bytes for one key that isn't an Alt key, or for a change of focus.
fn is_one_key(bytes: Str) -> Bool {
  var parser = tui.InputParser.new(bytes.size)
  parser.push(bytes)
  event = parser.next() else return false
  event is :focus_gained | :focus_lost or (event is :key(_, mods) and not mods.has_alt)
}

fn expect_escape_to_count(opened: Driver, next_keys: [Text]) {
  var quick = copy opened
  quick.press("{escape}{next_keys.join("")}\r")

  // The keys may rightly have reached another dialog, and accepted that. As README.md says, those
  // that are read as a terminal's code along with Escape are lost.
  kept_keys: List<Text> = if next_keys[0] is "[" | "O" { [] } else { next_keys }
  var slow = copy opened
  if quick.list() != opened.list() {
    for key in [copy escape] + kept_keys + ["\r"] { slow.press(key) }
  }

  expect quick.list() == slow.list()
}

type Printable = u8 where 32 <= it < 127

test "whatever key comes with Escape, Enter doesn't then accept the dialog" {
  var opened = Driver.new(size: (80, 24))
  opened.press(each(sample_openers))
  for key in 32..127 { expect_escape_to_count(opened, ["{Char(u8(key))}"]) }
}

test "if a key is lost with Escape, Enter goes to the dialog beneath" {
  expect after(sample, "hn{escape}[n\r").list() == after(sample, "h\r").list()
}

test "Escape still counts if a terminal's code begins with it, unless that spells a key" (
  drawn: Printable,
) {
  for opener in sample_openers {
    var opened = Driver.new(size: (80, 24))
    opened.press(opener)
    for first in "[OP]_".chars {
      for second in ['1', 'G', Char(drawn)] {
        if is_one_key("{escape}{first}{second}") { continue }
        expect_escape_to_count(opened, ["{first}", "{second}"])
      }
    }
  }
}
