// A tank's schedule, for a spreadsheet and for printing.
import csv
import markup
import server/http { Response, SignedIn }
import server/page
import server/sheets
import server/verbs { Verbs }
import ./access { Viewer }
import ./state { database, Plan, State }
import ./tank { Target }

pub fn add_routes(edit router: http.Router<Text>) {
  router.read("GET /tanks/:id/schedule.csv", spreadsheet)
  router.read("GET /tanks/:id/schedule.html", printable)
}

const headings: List<Text> = [
  "Day", "Litres changed", "Tap litres", "Purified litres", "Nitrate after", "Hardness after",
  "Nitrate before", "Kind",
]

// A row for each change, with a cell for each heading.
fn rows(plan: Plan) -> List<List<Text>> {
  plan.dated_changes().map(change => [
    "{change.day}",
    "{change.litres}",
    "{change.tap_litres}",
    "{change.purified_litres}",
    "{change.predicted.nitrate}",
    "{change.predicted.hardness}",
    "{change.nitrate_before}",
    change.kind.name,
  ])
}

// Each GET only passes its inputs to a function that privacy.stet covers, so put any logic there.
fn spreadsheet(caller: SignedIn<Text>, id: Str) -> Response {
  spreadsheet_for(database.state(), access.viewer_for(caller), id)
}

pub fn spreadsheet_for(state: State, viewer: Viewer, id: Str) -> Response {
  spreadsheet_of(access.plan(state, viewer, id))
}

fn spreadsheet_of(plan: Plan) -> Response {
  var sheet = csv.Writer.for_people(',')
  sheet.write_row(headings)
  for row in rows(plan) { sheet.write_row(row) }

  sheets.download("water-changes.csv", sheet)
}

const style: Html = embed "print_style.html"

fn printable(caller: SignedIn<Text>, id: Str) -> Response {
  printable_for(database.state(), access.viewer_for(caller), id)
}

pub fn printable_for(state: State, viewer: Viewer, id: Str) -> Response {
  printable_of(access.plan(state, viewer, id))
}

fn printable_of(plan: Plan) -> Response {
  tank = plan.schedule.tank
  page.html(200, """
    <!doctype html>
    <html lang="en">
    <meta charset="utf-8">
    <title>Water changes for {plan.name}</title>
    {style}
    <h1>Water changes for {plan.name}</h1>
    <p>Your measure holds {tank.measure_litres} litres.
    The tank holds {tank.litres} litres. Change at most {tank.tolerated_litres()} litres at once.</p>
    <p>Nitrate builds up by {tank.nitrate_per_day} a day.{tested_on_text(plan)}</p>
    <table>
    <tr><th></th><th>Tank at the start</th><th>Tap</th><th>Purified</th><th>Target</th></tr>
    <tr><th>Nitrate</th><td>{tank.readings.nitrate}</td><td>{tank.tap.nitrate}</td>
    <td>{tank.purified.nitrate}</td><td>{range_text(tank.targets.nitrate)}</td></tr>
    <tr><th>Hardness</th><td>{tank.readings.hardness}</td><td>{tank.tap.hardness}</td>
    <td>{tank.purified.hardness}</td><td>{range_text(tank.targets.hardness)}</td></tr>
    </table>
    <h2>Schedule</h2>
    {changes_html(plan)}
    </html>
    """)
}

fn tested_on_text(plan: Plan) -> Text {
  day = plan.calendar.tested_on else return ""
  " The readings are from {day}."
}

fn range_text(target: Target) -> Text { "{target.min} to {target.max}" }

fn changes_html(plan: Plan) -> Html {
  if plan.schedule.changes.is_empty() {
    return "<p>The readings are already in range, so no changes are needed.</p>"
  }

  var header = List<Html>(), body = List<Html>()
  for heading in headings { header.push("<th>{heading}</th>") }
  for row in rows(plan) {
    var cells = List<Html>()
    for cell in row { cells.push("<td>{cell}</td>") }
    body.push("<tr>{cells}<td></td></tr>")
  }

  "<table><thead><tr>{header}<th>Done</th></tr></thead><tbody>{body}</tbody></table>"
}
