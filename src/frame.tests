import ./driver { Driver, basic, end, long_names, of_le, sample }

// The open dialog's lines, without what's beside it. It's as tall as a screen of 24 rows.
fn Driver.dialog(self) -> List<List<Char>> {
  top = @lines[0].char_list()
  (some(first), some(last)) = (top.find('╭'), top.find('╮')) else panic("no dialog is open")
  @lines.map(line => copy line.char_list()[first..=last])
}

fn Driver.dialog_width(self) -> Size { @dialog()[0].size }

fn Driver.is_dialog_cut(self) -> Bool { @dialog().any(line => line.has('…')) }

test "at 200 columns, no row of the chain is cut" {
  var user = Driver.new(long_names, (200, 24))
  user.press("c")
  expect user.shows("10.0s {basic} only for {of_le} │") and not user.is_dialog_cut()
}

// Between them, these open every dialog.
const openers: List<Text> = [
  "c",
  "/l",
  "/ll\rm",
  "/ll\rm\r",
  "/ll\rm\r\rl",
  "/ll\rm\r\rl{end}d",
  "h",
  "a",
]

test "a dialog is 100 wide if its rows fit" {
  columns = each(80, 100, 101, 200)
  var user = Driver.new(sample, (columns, 24))
  user.press(each(openers))
  expect user.dialog_width() == min(100, columns) and not user.is_dialog_cut()
}

test "a dialog whose rows don't fit grows until they do, or it fills the terminal" {
  var library = copy sample
  for name in ["Base", "Limits", "small"] {
    library = library.replace(name, name.pad_end(100, 'x'))
  }

  columns = each(80, 101, 400)
  var user = Driver.new(library, (columns, 24))
  user.press(each(openers))
  if columns < 400 {
    expect user.dialog_width() == columns
  } else {
    expect 100 < user.dialog_width() < 400 and not user.is_dialog_cut()
  }
}
