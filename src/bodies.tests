// The bodies of requests that enter or replan a tank. A test starts from one of these, and names
// each field that it changes, as in `planted.set("readings.nitrate", 30).json`.
import json { Json }
import ./examples { planted_tank }
import ./tank { Tank }

pub data Body { json: Text }

const optional_fields: List<Text> = [
  "first_day", "days_between", "time_zone", "tested_on", "nitrate_per_day", "upkeep",
  "measure_litres",
]

// The value may be one that the server refuses. But the field has to be a real one, or a test could
// pass because of a misspelling.
pub fn Body.set<T: Json>(self, field: Str, value: T) -> Body {
  var tree = tree_of(@json)
  was_there = tree.edit_at(path_of(field), _ => true) is not none
  if not (was_there or optional_fields.has(field)) { panic("a tank has no field {field}") }

  @put(field, value)
}

// The same, for any field at all.
pub fn Body.put<T: Json>(self, field: Str, value: T) -> Body {
  var tree = tree_of(@json)
  if not tree.put_at(path_of(field), tree_of(json.encode(value))) { panic("can't set {field}") }

  Body { json: tree.json() }
}

pub fn Body.without(self, field: Str) -> Body {
  var tree = tree_of(@json)
  if tree.remove_at(path_of(field)) is none { panic("this body has no field {field}") }

  Body { json: tree.json() }
}

pub fn Body.with_readings(self, nitrate: F64, hardness: F64) -> Body {
  @set("readings.nitrate", nitrate).set("readings.hardness", hardness)
}

pub fn Body.with_nitrate_target(self, least: F64, most: F64) -> Body {
  @set("targets.nitrate.min", least).set("targets.nitrate.max", most)
}

pub fn Body.with_upkeep(self, every_days: Int, times: Int) -> Body {
  @set("upkeep", json.object().put("every_days", every_days).put("times", times).finish_raw())
}

fn tree_of(text: Str) -> json.Tree { json.Tree.read_json(text) else panic("it's JSON") }

fn path_of(field: Str) -> List<Str> { field.split('.').list() }

fn named(name: Str, tank: Tank) -> Body { Body { json: json.encode(tank) }.put("name", name) }

pub fn body_for(tank: Tank, days_between: Int) -> Body {
  named("Reef", tank).set("days_between", days_between)
}

// It has only the fields that are required, so the others get the server's defaults.
pub const planted =
  named("Planted", planted_tank()).without("nitrate_per_day").without("measure_litres")

// A small, soft tank with a narrow range. No two of its numbers are the same, and nor are any two
// in its plan, so one that's shown in the wrong place is noticed.
pub const nano = Body {
  json: `{"name":"Nano","litres":10,"max_change_fraction":0.3,"days_between":1,`
    + `"readings":{"nitrate":42,"hardness":4},`
    + `"tap":{"nitrate":11,"hardness":17},"purified":{"nitrate":0.5,"hardness":0.2},`
    + `"targets":{"nitrate":{"min":18.84,"max":18.85},"hardness":{"min":7,"max":7.5}}}`,
}

// Its plan: each change's day, litres, tap litres, purified litres, nitrate and hardness, and then
// its nitrate before and its kind.
pub const nano_rows: List<List<Text>> = [
  ["2027-03-02", "2.75", "2.56", "0.19", "33.28", "7.26", "42.00", "catch_up"],
  ["2027-03-03", "2.98", "1.22", "1.76", "24.79", "7.20", "33.28", "catch_up"],
  ["2027-03-04", "2.96", "1.19", "1.77", "18.85", "7.13", "24.79", "catch_up"],
]

test "a body changes in just the fields that are named" {
  body = Body { json: `{"litres":10,"tap":{"nitrate":1,"hardness":2}}` }
  expect body.set("tap.nitrate", 40.001).set("days_between", 0).without("litres").json
    == `{"tap":{"nitrate":40.001,"hardness":2},"days_between":0}`
}
