import server/scenarios
import ./scenes { planted, sign_up, with_server }

with scenarios

test "the spreadsheet has a row for each change" {
  with_server(() => {
    ann = sign_up("ann")
    sheet = ann.get("/tanks/{ann.post("/tanks", planted).text_at("id")}/schedule.csv")
    expect sheet.header("content-type") == "text/csv; charset=utf-8"
    expect sheet.header("content-disposition").contains("water-changes.csv")
    expect sheet.body
      == [
        "\u{feff}Day,Litres changed,Tap litres,Purified litres,Nitrate after,Hardness after",
        "2027-03-02,45.92,9.06,36.86,31.27,9.97",
        "2027-03-04,45.92,9.06,36.86,24.54,8.41",
        "2027-03-06,45.92,9.06,36.86,19.36,7.20",
        "",
      ].join("\r\n")
  })
}

test "the printed page has each change, and shows the tank's name as text" {
  with_server(() => {
    ann = sign_up("ann")
    id = ann.post("/tanks", planted.replace("Planted", "<b>Reef</b>")).text_at("id")
    printed = ann.get("/tanks/{id}/schedule.html").body
    expect printed.contains("<h1>Water changes for &lt;b&gt;Reef&lt;/b&gt;</h1>")
    expect printed.contains("Change at most 50.00 litres") and printed.count("<td>2027-03-") == 3
    expect printed.contains(
      "<td>2027-03-06</td><td>45.92</td><td>9.06</td><td>36.86</td><td>19.36</td><td>7.20</td>"
    )
  })
}

test "a tank that's in range has an empty schedule" {
  with_server(() => {
    ann = sign_up("ann")
    in_range = planted.replace(`"nitrate":40,"hardness":12`, `"nitrate":10,"hardness":8`)
    id = ann.post("/tanks", in_range).text_at("id")
    expect ann.get("/tanks/{id}/schedule.csv").body.lines().size == 1
    expect ann.get("/tanks/{id}/schedule.html").contains("no changes are needed")
  })
}
