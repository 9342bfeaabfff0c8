// Takes the largest study that the limits allow through the built server, and kills it on the way.
import exec
import json
import random
import web
import ./server { anonymous, await_results, sign_up, start, stop }

// With 267 years to test on and 10 in the future, a submission has 199,440 values.
const region_count = 60
const test_months = 267 * 12
const future_months = 10 * 12
const model_count = 100

type Kelvin = Decimal(3)

fn region_name(number: Int) -> Text { "region {number}" }

fn design() -> Text {
  regions = json.encode(List.filled_by(region_count, number => region_name(number)))
  windows = List.filled_by(10, at => "\{\"first\":{2090 + at},\"last\":{2090 + at}}").join(",")
  `{"title":"Largest","unit":"K","half_skill_error":1,"plausible":{"min":200,"max":350},"regions":`
    + regions
    + `,"test_period":{"first":1750,"last":2016},"baseline":{"first":1981,"last":2010}`
    + `,"climate":{"block_years":10},"max_change":20`
    + `,"future_period":{"first":2090,"last":2099},"windows":[`
    + windows
    + "]}"
}

// Noise that no other seed's is related to, so that each model is a family. Every tenth has gaps of
// its own, so that some pairs have to be put on a common baseline too.
fn noise(seed: Int, months: Int) -> Map<Text, List<Kelvin?>> {
  var rng = random.new(u64(seed)), regions = Map<Text, List<Kelvin?>>()
  for number in 0..region_count {
    var values = List.filled_by(months, _ => some(Kelvin.units(280_000 + rng.below(4_000))))
    if seed % 10 == 0 { values[rng.below(months)] = none }
    regions[region_name(number)] = values
  }

  regions
}

fn check_ranges(reply: web.Response, members: Int) {
  results = json.parse(reply.body)
  var count = 0
  for range in results.at("ranges").items() {
    count += 1
    if range.at("submissions").items().count() != members { panic("a range lacks a submission") }
  }

  if count != 10 * region_count { panic("a range is missing") }
}

// Puts `value` in the very last `months`, so that everything else is checked first.
fn check_refused(center: web.Client, id: Str, months: Int, value: Kelvin, named: Str) {
  var future = noise(0, future_months)
  edit last_region = future.get(region_name(region_count - 1)) else panic("it has every region")
  for at in future_months - months..future_months { last_region[at] = value }
  body = json.object()
    .put("model", "faulty")
    .put("test", noise(0, test_months))
    .put("future", future)
    .finish()
  request = web.Request { method: "POST", body: :json(body) }
  :response(reply) =
    center.send("/studies/{id}/submissions", request) else panic("there was no reply")
  if reply.status != 422 or not reply.body.contains(named) { panic("{value} wasn't refused") }
}

// Fills a center's quota with series that differ only in their last month, which take longest to
// tell apart. The last repeats the one before it.
fn check_repeats(coordinator: web.Client) {
  id = json.parse(coordinator.post("/studies", :json(design())).body).at("id").text()
  center = sign_up("repeater")
  _ = coordinator.post("/studies/{id}/centers", :json(`{"name":"repeater"}`))
  var test = noise(1, test_months), ids = List<Text>(), named = List<Text?>()
  for model in 0..20 {
    edit last_region = test.get(region_name(region_count - 1)) else panic("it has every region")
    last_region[test_months - 1] = Kelvin.units(280_000 + min(model, 18))
    body = json.object()
      .put("model", "model {model}")
      .put("test", test)
      .put("future", noise(model, future_months))
      .finish()
    receipt = json.parse(center.post("/studies/{id}/submissions", :json(body)).body)
    ids.push(receipt.at("id").text())
    named.push(receipt.at("repeats").opt_text())
  }

  if named[..19].any(each => each is not none) or named[19] != some(ids[18]) {
    panic("a receipt names the wrong submission")
  }

  listed = json.parse(center.get("/studies/{id}/submissions").body)
  if listed.at("submissions").items().map(receipt => receipt.at("repeats").opt_text()) != named {
    panic("the list of receipts doesn't show the same repeats")
  }
}

fn main() {
  var server = start()
  coordinator = sign_up("cora")
  id = json.parse(coordinator.post("/studies", :json(design())).body).at("id").text()
  observed = json.object().put("test", noise(model_count, test_months)).finish()
  _ = coordinator.request("/studies/{id}/observations", web.Request {
    method: "PUT",
    body: :json(observed),
  })

  if coordinator.get("/studies/{id}/observations").body != observed.bytes {
    panic("the observations changed")
  }

  for number in 0..5 {
    center = sign_up("center{number}")
    _ = coordinator.post(
      "/studies/{id}/centers",
      :json(json.object().put("name", "center{number}").finish()),
    )
    if number == 0 {
      check_refused(center, id, 1, -999, "2099-12")
      check_refused(center, id, 12, 340, "regions[59] in windows[9]")
    }

    for model in 20 * number..20 * (number + 1) {
      body = json.object()
        .put("model", "model {model}")
        .put("test", noise(model, test_months))
        .put("future", noise(model, future_months))
        .finish()
      submission =
        json.parse(center.post("/studies/{id}/submissions", :json(body)).body).at("id").text()
      if model == 0 and center.get("/studies/{id}/submissions/{submission}").body != body.bytes {
        panic("a submission changed")
      }
    }
  }

  // The weighing starts again after a kill.
  _ = coordinator.post("/studies/{id}/close", :empty)
  _ = exec.stop(server, :kill, 0s)
  server = start()
  began = Clock.monotonic()
  check_ranges(await_results(id, 5m), model_count)
  Console.print("weighed in {Clock.monotonic() - began}")
  check_ranges(anonymous().get("/studies/{id}/results/without/{model_count}"), model_count - 1)
  pairs = json.parse(anonymous().get("/studies/{id}/results/pairs").body)
  if pairs.at("pairs").items().count() != model_count * (model_count - 1) / 2 {
    panic("a pair is missing")
  }

  check_repeats(coordinator)
  stop(server)
}
