import /src/checking { check }

test "text that's joined to a formatted date is still checked" {
  expect check(`t = day.isoformat() + " " + note; "<p>" + t`)
    == "day.isoformat(): ok; note: not_escaped"
  expect check(`"<p>" + day.isoformat(note)`) == "day.isoformat(note): not_escaped"
  expect check(`f'<a href="/{day.isoformat("T")}">'`) == `day.isoformat('T'): ok`
  expect check(`t = day.isoformat(timespec=unit); "<p>" + t`) == "t: ok"
  expect check(`open(p).read().format(day.isoformat())`) == ""
}

test "text that's put in a date's format is still checked" {
  page = each(`f"<p>{day:%d {note}}"`, `"<p>{:%d {}}".format(day, note)`)
  expect check(page) == "day: not_escaped"
  expect check("note = {each("escape(x)", "len(x)", "'%B'")}\n{page}") == "day: ok"
}

test "text that replaces a part of a number or a date is still checked" {
  expect check(`"<p>" + f"{n:,}".replace(",", mark)`) == "n: ok; mark: not_escaped"
  expect check(`t = day.isoformat(); "<p>" + t.replace("-", mark)`).ends_with("mark: not_escaped")
  expect check(`t = day.strftime("%B"); "<p>" + t.replace("May", x)`).ends_with("x: not_escaped")
  expect check(`f"<p>{n:,}{day.isoformat()}".replace("TITLE", x)`) == "n: ok; day.isoformat(): ok"
}

test "text isn't mistaken for a width or a date by its format" {
  expect check(`"<p>{:{}} {}".format(1, 4, note)`) == "1: ok; note: not_escaped"
  expect check(`f"<p>{note:%>9}"`) == "note: not_escaped"
}
