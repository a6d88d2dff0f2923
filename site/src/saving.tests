import test_tabs { BrowserTab, css }
import ./helpers/files { paths_in }
import ./helpers/outlines { box_of }
import ./helpers/page { open_sample, open_with, outline_of, saved_file }
import ./lettering { strokes_of }

with test_tabs

fn open_saving() -> BrowserTab {
  tab = open_sample()
  tab.click("Get the outlines")
  tab
}

test "the saved outlines are the swollen letters, at the width that was asked for" {
  tab = open_sample()
  tab.type("Extra air for letter 2", "100")
  shown = [1, 2, 3, 4, 5].map(number => outline_of(tab, number))
  tab.click("Save")
  tab.type("Width of the name", "200")
  file = saved_file(tab, "Save the outlines")
  saved = paths_in(file, "outline")

  expect tab.downloads().map(it => it.name) == ["name-outlines.svg"]
  expect file.contains(`width="2020.00mm"`) and file.contains(`viewBox="-10.00 -10.00 2020.00 `)
  expect saved.map(loops => loops.size) == [1, 2, 1, 2, 2]
  expect box_of(saved.flatten()).left == 0.0 and box_of(saved.flatten()).right == 2000.0

  scale = 2000.0 / box_of(shown.flatten()).width()
  for i, loops in saved {
    expect (loops.sum(it => it.area()) / shown[i].sum(it => it.area())).is_near(scale * scale, 0.1)
  }

  height = scale * box_of(shown.flatten()).height() / 10.0
  expect tab.texts(css(".measures text")) == ["200 cm wide", "{height.to_fixed(0)} cm tall"]
}

test "changing to inches keeps the size, and the choice outlasts a reload" {
  tab = open_saving()
  tab.type("Unit", "inches")
  tab.reload()
  tab.click("Save")
  expect tab.value("Width of the name") == "47"
  expect saved_file(tab, "Save the outlines").contains(`width="1213.80mm"`)
}

test "a width that makes no sense leaves the last good one in force" {
  tab = open_saving()
  tab.type("Width of the name", each("", "0", "wide"))
  tab.press("enter")
  expect tab.texts(css(".measures text"))[0] == "120 cm wide"
}

const refusal = "Enter a whole number from 1 to 2000."

test "a refused width stays in its box, and nothing is saved until it's put right" {
  tab = open_saving()
  typed = each("152.5", "0", "2001", "")
  tab.type("Width of the name", typed)
  for _ in 0..2 {
    tab.click("Save the outlines")
    expect tab.downloads().is_empty()
    expect tab.value("Width of the name") == typed and tab.is_visible(refusal)
    expect tab.texts(css(".measures text"))[0] == "120 cm wide"
  }

  tab.type("Width of the name", "152")
  expect saved_file(tab, "Save the outlines").contains(`width="1540.00mm"`)
  expect not tab.is_visible(refusal)
}

// What may be typed, and the width that it means.
table Entry | typed: Str | width: Int? {
  least     | "1"        | 1
  most      | "2000"     | 2000
  padded    | " 60 "     | 60
  grouped   | "1,500"    | 1500
  wide      | "９０"     | 90
  fraction  | "152.5"    | none
  comma     | "1,5"      | none
  too_wide  | "2001"     | none
  negative  | "-60"      | none
  blank     | ""         | none
  words     | "60 cm"    | none
}

type Aside = nothing | enter | other_unit | details | other_step | full_storage

test "a file is only ever saved at the width that's in the box" (
  turns: [(Entry, Aside); 3],
  is_guide: Bool,
) {
  set_time_limit(240s)
  tab = open_with(strokes_of("M 100 100 L 100 300"))
  tab.click("Save")
  for (entry, aside) in turns {
    tab.type("Width of the name", entry.typed)
    match aside {
      :nothing => {}
      :enter => tab.press("enter")
      :other_unit =>
        tab.type("Unit", if tab.value("Unit") == "inches" { "centimeters" } else { "inches" })
      :details => tab.click("Creases and highlights")
      :other_step => {
        tab.click("Tidy")
        tab.click("Save")
      }
      :full_storage => tab.set_storage_full(true)
    }

    before = tab.downloads().size
    tab.click(if is_guide { "Save a color guide" } else { "Save the outlines" })
    in_box = tab.value("Width of the name")
    expect tab.is_visible(refusal) == (entry.width is none)
    if entry.width is some(typed) {
      // A change of unit converts the number, and a browser with no room may not keep it.
      width = in_box.to_int() else typed
      expect width == typed or aside == :other_unit or turns.any(it => it.1 == :full_storage)
      millimeters = F64(width) * (if tab.value("Unit") == "inches" { 25.4 } else { 10.0 }) + 20.0
      expect tab.downloads()[before].text().contains(`width="` + "{millimeters.to_fixed(2)}mm")
    } else {
      expect tab.downloads().size == before and in_box == entry.typed
    }
  }
}

test "the creases and highlights can be left out" {
  tab = open_saving()
  expect paths_in(saved_file(tab, "Save the outlines"), "details").all(loops => loops.size > 2)
  tab.click("Creases and highlights")
  expect paths_in(saved_file(tab, "Save the outlines"), "details").map(loops => loops.size)
    == [0, 0, 0, 0, 0]
}

test "the color guide has the letters' colors" {
  file = saved_file(open_saving(), "Save a color guide")
  expect file.contains(`<g id="letter-1">` + "\n" + `<path fill="#ff5d8f" d="M`)
  expect file.contains(`<g id="letter-5">` + "\n" + `<path fill="#b388ff" d="M`)
}

test "the name prints at full size, on pages that fit edge to edge" {
  tab = open_saving()
  tab.type("Width of the name", "60")
  tab.press("enter")
  expect tab.texts(css(".measures text")) == ["60 cm wide", "26 cm tall"]
  expect tab.is_visible("Print on 8 pages") and tab.count(css(".tile")) == 8

  tab.set_printing(true)
  expect not tab.is_visible("Print on 8 pages")
  expect tab.texts(css("figcaption"))[6].starts_with("Row 2, column 3.")
  seventh = css("figure:nth-of-type(7) svg")
  expect tab.attribute(seventh, "viewBox") == "360.00 240.00 180.00 240.00"
  expect tab.bounding_box(seventh).width.is_near(180.0 / 25.4 * 96.0, 0.5)
}

test "a name that's too large to print says so, and can still be saved" {
  tab = open_saving()
  tab.type("Width of the name", "2000")
  tab.press("enter")
  expect tab.is_disabled("Over 300 pages to print")
  expect saved_file(tab, "Save the outlines").contains(`width="20020.00mm"`)
}

test "a refused width isn't printed, even by the browser's own Print" {
  tab = open_saving()
  expect tab.count(css("figure")) == 21
  tab.type("Width of the name", "152.5")
  tab.click("Print on 21 pages")
  expect tab.is_focused("Width of the name") and tab.count(css("figure")) == 0
  tab.set_printing(true)
  expect tab.is_visible("The name has no width to print at. {refusal}")
}

test "the good widths on the way to a bad one aren't kept" {
  tab = open_saving()
  tab.type("Width of the name", "")
  for key in ["1", "5", "2", ".", "5", "enter"] { tab.press(key) }
  expect tab.value("Width of the name") == "152.5"
  expect tab.texts(css(".measures text"))[0] == "120 cm wide"
}

test "a width that a browser kept still opens, and a new one is kept" {
  tab = open_sample()
  tab.store(:local, "plan", `{"width":47,"unit":"inches","has_details":false}`)
  tab.click("Save")
  expect tab.value("Width of the name") == "47"
  tab.type("Width of the name", "50")
  tab.click("Save the outlines")
  tab.reload()
  tab.click("Save")
  expect tab.texts(css(".measures text"))[0] == "50 in wide"
}
