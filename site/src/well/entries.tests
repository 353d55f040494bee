import random
import test_tabs { becomes_true, css, open_tab }
import ../eyes { given, pins }
import ../hands { drill_hole, give, mark, pick_hole }

with test_tabs

test "all three start blank, are saved with the hole, and can be cleared" {
  tab = open_tab("/")
  expect given(tab) == ["", "", ""]
  give(tab, "Water level", "20,5 m")
  give(tab, "Screen on hand", "3")
  give(tab, "Pump depth", "24")
  mark(tab, "Natural", 48)
  tab.reload()
  expect given(tab) == ["20.50", "3", "24.00"] and pins(tab) == [7, 5, 6]

  for field in ["Water level", "Screen on hand", "Pump depth"] { give(tab, field, "") }
  tab.reload()
  expect given(tab) == ["", "", ""]
}

test "each entry is one step of undo, among the marks" {
  tab = open_tab("/")
  give(tab, "Water level", "20")
  mark(tab, "Natural", 48)

  // Leaving a field does as well as Enter, and the same number again isn't a step.
  tab.type("Screen on hand", "12")
  give(tab, "Water level", "20.0")
  expect given(tab) == ["20.00", "12", ""]
  tab.click("Undo")
  expect given(tab) == ["20.00", "", ""] and pins(tab) == [7, 5, 6]
  for _ in 0..2 { tab.click("Undo") }
  expect given(tab) == ["", "", ""] and tab.is_disabled("Undo")
  for _ in 0..3 { tab.click("Redo") }
  expect given(tab) == ["20.00", "12", ""]
}

test "the keys undo an entry from within its field, but not while another is being typed" {
  tab = open_tab("/")
  for typed in ["20", "25"] { give(tab, "Water level", typed) }
  tab.press("ctrl+z")
  expect given(tab) == ["20.00", "", ""]
  tab.press("ctrl+shift+z")
  expect given(tab) == ["25.00", "", ""]
  tab.type("Screen on hand", "3")
  tab.press("ctrl+z")
  expect tab.value("Water level") == "25.00" and tab.is_disabled("Redo")
}

test "a bad entry is refused with a message, which goes once the field changes" {
  tab = open_tab("/")
  give(tab, "Water level", "0")
  give(tab, "Water level", "deep")
  give(tab, "Screen on hand", "2.5")
  expect given(tab) == ["0.00", "", ""]
  expect tab.texts(css(".entries [role=alert]")) == [
    "“deep” wasn't taken. Give a depth from 0 to 300 m, to the centimeter, such as 12.50.",
    "“2.5” wasn't taken. Give whole meters from 1 to 99, or leave it blank.",
  ]

  tab.click("Undo")
  give(tab, "Screen on hand", "99")
  expect given(tab) == ["", "99", ""] and tab.count(css(".entries [role=alert]")) == 0
}

test "a new hole has all three blank, and no refusal from the last" {
  tab = open_tab("/")
  give(tab, "Water level", "20")
  give(tab, "Screen on hand", "0")
  drill_hole(tab, "Market")
  expect given(tab) == ["", "", ""] and tab.count(css(".entries [role=alert]")) == 0
  pick_hole(tab, "Example: school borehole")
  expect given(tab) == ["20.00", "", ""]
}

test "two tabs build on each other's entries, and what's being typed outlasts the other's save" {
  set_time_limit(120s)
  (first, second) = (open_tab("/"), open_tab("/"))
  first.type("Water level", "20")
  give(second, "Screen on hand", "3")
  give(second, "Pump depth", "24")
  mark(second, "Natural", 48)
  expect becomes_true(2s, () => pins(first) == [7, 5, 6])
  first.press("enter")
  expect becomes_true(2s, () => given(second) == ["20.00", "3", "24.00"])
  expect given(first) == ["20.00", "3", "24.00"]
  expect pins(second) == [7, 5, 6] and second.is_disabled("Undo")
}

// A plain model of undo. A version has what the three fields show, and whether a break is stained.
data Version { entries: List<Text> = ["", "", ""], is_stained: Bool = false }

data Model {
  past: List<Version> = [],
  saved: Version = Version {},
  future: List<Version> = [],
  focus: Size? = none,
  typed: Text? = none,
}

const labels: List<Text> = ["Water level", "Screen on hand", "Pump depth"]

fn Model.change(edit self, take next: Version) {
  if next == @saved { return }
  @past.push(replace(edit @saved, next))
  @future.clear()
}

fn Model.take_entry(edit self) {
  (some(field), some(typed)) = (@focus, @typed.take()) else return
  if typed == "x" { return }
  var next = @saved
  next.entries[field] = if typed == "" or field == 1 { typed } else { "{typed.first_bytes(1)}.00" }
  @change(next)
}

fn Model.shown(self) -> List<Text> {
  var shown = @saved.entries
  if (@focus, @typed) is (some(field), some(typed)) { shown[field] = typed }
  shown
}

fn Model.press(edit self, key: Str) {
  is_typing = @shown() != @saved.entries
  match key {
    "enter" => @take_entry()
    "ctrl+z" => {
      @typed = none
      if not is_typing and @past.pop() is some(last) { @future.push(replace(edit @saved, last)) }
    }
    "ctrl+shift+z" if not is_typing => {
      @typed = none
      if @future.pop() is some(next) { @past.push(replace(edit @saved, next)) }
    }
    else => {}
  }
}

test "whatever is typed, the keys take back changes in order, and each field shows what it should" {
  set_time_limit(120s)
  tab = open_tab("/")
  var rng = random.new(each(1, 2, 3)), model = Model {}
  for _ in 0..60 {
    match rng.below(10) {
      0 => {
        model.take_entry()
        model.focus = none
        mark(tab, if model.saved.is_stained { "Drill" } else { "Stained" }, 48)
        model.change(Version { ..model.saved, is_stained: not model.saved.is_stained })
      }
      1..=4 => {
        field = rng.below(3)
        if model.focus != field { model.take_entry() }
        choices: List<Text> = ["2", "3", "", "x", model.saved.entries[field]]
        typed = choices[rng.below(5)]
        for text in ["9", typed] { tab.type(labels[field], text) }
        (model.focus, model.typed) = (field, typed)
      }
      else => {
        keys = ["ctrl+z", "ctrl+z", "ctrl+shift+z", "ctrl+y", "enter"]
        key = keys[rng.below(if model.focus is none { 4 } else { 5 })]
        tab.press(key)
        model.press(key)
      }
    }

    expect given(tab) == model.shown()
    expect (pins(tab)[1] == 6) == model.saved.is_stained
    expect tab.is_disabled("Undo") == model.past.is_empty()
    expect tab.is_disabled("Redo") == model.future.is_empty()
    if model.focus is some(field) { expect tab.is_focused(labels[field]) }
  }
}

test "the browser's own undo and redo don't reach an entry from elsewhere, as from a dialog" {
  tab = open_tab("/")
  give(tab, "Screen on hand", "3")
  tab.click("New hole")
  tab.press("ctrl+z")
  tab.click("Cancel")
  tab.press("ctrl+y")
  expect given(tab) == ["", "3", ""] and not tab.is_focused("Screen on hand")
}
