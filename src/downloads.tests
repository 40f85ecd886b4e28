import server/scenarios
import ./bodies { nano, nano_rows, planted }
import ./scenes { sign_up, with_server }

with scenarios

test "the spreadsheet has a row for each change" {
  with_server(() => {
    ann = sign_up("ann")
    sheet = ann.get("/tanks/{ann.post("/tanks", planted.json).text_at("id")}/schedule.csv")
    expect sheet.header("content-type") == "text/csv; charset=utf-8"
    expect sheet.header("content-disposition").contains("water-changes.csv")
    expect sheet.body
      == [
        "\u{feff}Day,Litres changed,Tap litres,Purified litres,Nitrate after,Hardness after,"
          + "Nitrate before,Kind",
        "2027-03-02,45.92,9.06,36.86,31.27,9.97,40.00,catch_up",
        "2027-03-04,45.92,9.06,36.86,24.54,8.41,31.27,catch_up",
        "2027-03-06,45.92,9.06,36.86,19.36,7.20,24.54,catch_up",
        "",
      ].join("\r\n")
  })
}

test "the printed page has each change, and shows the tank's name as text" {
  with_server(() => {
    ann = sign_up("ann")
    id = ann.post("/tanks", planted.set("name", "<b>Reef</b>").json).text_at("id")
    printed = ann.get("/tanks/{id}/schedule.html").body
    expect printed.contains("<h1>Water changes for &lt;b&gt;Reef&lt;/b&gt;</h1>")
    expect printed.contains("Change at most 50.00 litres") and printed.count("<td>2027-03-") == 3
    expect printed.contains(
      "<td>2027-03-06</td><td>45.92</td><td>9.06</td><td>36.86</td><td>19.36</td><td>7.20</td>"
    )
  })
}

// The text of each cell in each row of the page's first or second table.
fn table_cells(printed: Str, index: Int) -> List<List<Text>> {
  table_html = printed.split_text("<table>").get(index + 1) else panic("the page has two tables")
  rows_html = table_html.replace("<th>", "<td>").split_text("<tr>").list()
  rows_html[1..].map(row => row.split_text("<td>").list()[1..].map(cell => Text(cell.cut('<').0)))
}

test "changes that all differ are each shown in their own row" {
  with_server(() => {
    ann = sign_up("ann")
    path = "/tanks/{ann.post("/tanks", nano.json).text_at("id")}"
    sheet = ann.get("{path}/schedule.csv").body.lines()
    expect sheet[1..].join("\n") == nano_rows.map(row => row.join(",")).join("\n")

    printed = table_cells(ann.get("{path}/schedule.html").body, 1)
    expect printed[0].join(",")
      == "Day,Litres changed,Tap litres,Purified litres,Nitrate after,Hardness after,"
        + "Nitrate before,Kind,Done"
    expect printed[1..] == nano_rows.map(row => row + [""])
  })
}

test "the printed page has the starting, tap, purified and target readings" {
  with_server(() => {
    ann = sign_up("ann")
    printed = ann.get("/tanks/{ann.post("/tanks", nano.json).text_at("id")}/schedule.html").body
    expect printed.contains("The tank holds 10.00 litres. Change at most 3.00 litres at once.")
    expect table_cells(printed, 0) == [
      ["", "Tank at the start", "Tap", "Purified", "Target"],
      ["Nitrate", "42.00", "11.00", "0.50", "18.84 to 18.85"],
      ["Hardness", "4.00", "17.00", "0.20", "7.00 to 7.50"],
    ]
  })
}

test "the printed page has the daily build-up and the day of the readings" {
  with_server(() => {
    ann = sign_up("ann")
    body = planted.set("nitrate_per_day", 0.05).set("tested_on", "2027-02-26")
    reply = ann.post("/tanks", body.json)
    expect ann.get("/tanks/{reply.text_at("id")}/schedule.html").body
      .contains("Nitrate builds up by 0.05 a day. The readings are from 2027-02-26.")
  })
}

test "a tank that's in range has an empty schedule" {
  with_server(() => {
    ann = sign_up("ann")
    id = ann.post("/tanks", planted.with_readings(10, 8).json).text_at("id")
    expect ann.get("/tanks/{id}/schedule.csv").body.lines().size == 1
    expect ann.get("/tanks/{id}/schedule.html").contains("no changes are needed")
  })
}
