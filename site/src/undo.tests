// Undo and redo, by the buttons and by the keys, of marks and of entries. What ends undo is tested
// with the change of hole in boreholes.tests, and with two tabs in saving.tests.
import random
import test_tabs { css, open_tab }
import ./eyes { fracture_count, given, has_pump_at, notes, pins }
import ./hands { give, mark, open_finished, open_with_pump, point, sweep }

with test_tabs

test "a drag is one step to undo, and a mark that changes nothing is none" {
  tab = open_tab("/")
  sweep(tab, "Natural", 10, 190)
  mark(tab, "Natural", 48)
  tab.press("ctrl+z")
  expect pins(tab) == [6, 5, 7] and tab.is_disabled("Undo")
  tab.click("Redo")
  expect pins(tab) == [10, 5, 3] and tab.is_disabled("Redo")
}

test "undo goes back 200 changes, and no further" {
  set_time_limit(300s)
  tab = open_finished("20")
  tab.reload()
  tab.focus(css("#tray"))
  point(tab, 48)
  for turn in 0..201 {
    tab.press(if turn % 2 == 0 { "n" } else { "s" })
    tab.press("enter")
  }

  for _ in 0..199 { tab.press("ctrl+z") }
  expect tab.is_enabled("Undo") and pins(tab) == [6, 6, 6]
  tab.press("ctrl+z")
  expect tab.is_disabled("Undo") and pins(tab) == [7, 5, 6]
  expect fracture_count(tab) == "28 fractures"
}

test "each entry is one step of undo, among the marks" {
  tab = open_tab("/")
  give(tab, "Water level", "20")
  mark(tab, "Natural", 48)

  // Leaving a field does as well as Enter, and the same number again isn't a step.
  tab.type("Screen on hand", "12")
  give(tab, "Water level", "20.0")
  expect given(tab) == ["20.00", "12", ""]
  tab.click("Undo")
  expect given(tab) == ["20.00", "", ""] and pins(tab) == [7, 5, 6]
  for _ in 0..2 { tab.click("Undo") }
  expect given(tab) == ["", "", ""] and tab.is_disabled("Undo")
  for _ in 0..3 { tab.click("Redo") }
  expect given(tab) == ["20.00", "12", ""]
}

test "the keys undo an entry from within its field, but not while another is being typed" {
  tab = open_tab("/")
  for typed in ["20", "25"] { give(tab, "Water level", typed) }
  tab.press("ctrl+z")
  expect given(tab) == ["20.00", "", ""]
  tab.press("ctrl+shift+z")
  expect given(tab) == ["25.00", "", ""]
  tab.type("Screen on hand", "3")
  tab.press("ctrl+z")
  expect tab.value("Water level") == "25.00" and tab.is_disabled("Redo")
}

test "Ctrl+Z takes back what's being typed, and then the last change, and empties no other field" {
  set_time_limit(120s)
  tab = open_finished("20")
  give(tab, "Screen on hand", "3")
  tab.click("Tray 3")
  natural = pins(tab)
  mark(tab, "Drill", 1148)
  drilled = pins(tab)
  expect drilled == [natural[0] - 1, natural[1], natural[2] + 1]

  tab.type("Pump depth", "2")
  tab.press("ctrl+z")
  expect tab.value("Pump depth") == "" and pins(tab) == drilled
  tab.press("ctrl+z")
  expect given(tab) == ["20.00", "3", ""] and pins(tab) == natural
  tab.click("Export")
  expect notes(tab)[0] == "Order 3 m of screen and 39 m of plain casing."
}

test "the keys undo and redo an entry once its field is back to what's saved" {
  set_time_limit(120s)
  tab = open_with_pump("24")
  for key in ["end", "5"] { tab.press(key) }
  expect tab.value("Pump depth") == "24.005"
  for key in ["backspace", "ctrl+z"] { tab.press(key) }
  expect tab.value("Pump depth") == "" and has_pump_at(tab, "30.00")
  tab.press("ctrl+shift+z")
  expect tab.value("Pump depth") == "24.00" and has_pump_at(tab, "24.00")
}

test "the browser's own undo and redo don't reach an entry from elsewhere, as from a dialog" {
  tab = open_tab("/")
  give(tab, "Screen on hand", "3")
  tab.click("New hole")
  tab.press("ctrl+z")
  tab.click("Cancel")
  tab.press("ctrl+y")
  expect given(tab) == ["", "3", ""] and not tab.is_focused("Screen on hand")
}

// A plain model of undo. A version has what the three fields show, and whether a break is stained.
data Version { entries: List<Text> = ["", "", ""], is_stained: Bool = false }

data Model {
  past: List<Version> = [],
  saved: Version = Version {},
  future: List<Version> = [],
  focus: Size? = none,
  typed: Text? = none,
}

const labels: List<Text> = ["Water level", "Screen on hand", "Pump depth"]

fn Model.change(edit self, take next: Version) {
  if next == @saved { return }
  @past.push(replace(edit @saved, next))
  @future.clear()
}

fn Model.take_entry(edit self) {
  (some(field), some(typed)) = (@focus, @typed.take()) else return
  if typed == "x" { return }
  var next = @saved
  next.entries[field] = if typed == "" or field == 1 { typed } else { "{typed.first_bytes(1)}.00" }
  @change(next)
}

fn Model.shown(self) -> List<Text> {
  var shown = @saved.entries
  if (@focus, @typed) is (some(field), some(typed)) { shown[field] = typed }
  shown
}

fn Model.press(edit self, key: Str) {
  is_typing = @shown() != @saved.entries
  match key {
    "enter" => @take_entry()
    "ctrl+z" => {
      @typed = none
      if not is_typing and @past.pop() is some(last) { @future.push(replace(edit @saved, last)) }
    }
    "ctrl+shift+z" if not is_typing => {
      @typed = none
      if @future.pop() is some(next) { @past.push(replace(edit @saved, next)) }
    }
    else => {}
  }
}

test "whatever is typed, the keys take back changes in order, and each field shows what it should" {
  set_time_limit(120s)
  tab = open_tab("/")
  var rng = random.new(each(1, 2, 3)), model = Model {}
  for _ in 0..60 {
    match rng.below(10) {
      0 => {
        model.take_entry()
        model.focus = none
        mark(tab, if model.saved.is_stained { "Drill" } else { "Stained" }, 48)
        model.change(Version { ..model.saved, is_stained: not model.saved.is_stained })
      }
      1..=4 => {
        field = rng.below(3)
        if model.focus != field { model.take_entry() }
        choices: List<Text> = ["2", "3", "", "x", model.saved.entries[field]]
        typed = choices[rng.below(5)]
        for text in ["9", typed] { tab.type(labels[field], text) }
        (model.focus, model.typed) = (field, typed)
      }
      else => {
        keys = ["ctrl+z", "ctrl+z", "ctrl+shift+z", "ctrl+y", "enter"]
        key = keys[rng.below(if model.focus is none { 4 } else { 5 })]
        tab.press(key)
        model.press(key)
      }
    }

    expect given(tab) == model.shown()
    expect (pins(tab)[1] == 6) == model.saved.is_stained
    expect tab.is_disabled("Undo") == model.past.is_empty()
    expect tab.is_disabled("Redo") == model.future.is_empty()
    if model.focus is some(field) { expect tab.is_focused(labels[field]) }
  }
}
