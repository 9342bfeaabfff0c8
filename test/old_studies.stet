// Starts the built server on data that earlier versions wrote, and expects the results that those
// versions gave. It's a script because a scene can't check a real password hash.
import io
import json { Json }
import web
import ./server { anonymous, await_results, log_in, start, stop }

// Runs `check` against a server that starts on these files.
fn with_data<E>(files: [(Str, [u8])], check: fn() fails E) {
  io.make_folders("data")
  for (name, contents) in files { io.save("data/{name}", contents) }
  server = start()
  check()
  stop(server)
  io.remove_tree("data")
}

fn check_results(id: Str, parts: [Str]) {
  body = await_results(id, 30s).body
  for part in parts {
    if not body.contains(part) { panic("the results lack {part}") }
  }
}

// This is from before designs had bounds, or baselines needed their own coverage. Cora has two
// studies, and each has a future with -999 in it. One is published. The other is open, and also has
// a model that lacks the first 12 of its 30 baseline years.
const before_bounds = embed "stored-before-bounds/"

fn check_before_bounds() {
  (published, open) = ("066495e57b6570bee2b30d7c88aee24d", "066495e58ad6904dab926701b1e2a2c7")
  for id in [published, open] {
    shown = anonymous().get("/studies/{id}").body
    if not shown.contains(`"plausible":null`) { panic("an old design isn't shown as unbounded") }
  }

  check_results(published, [
    `"spread":{"low":-79.250,"median":2.455,"high":2.455,"mean":-28.970}`,
    `"weight":0.615384615,"change":2.455}`,
    `"weight":0.384615385,"change":-79.250}`,
  ])

  _ = log_in("cora", "cora password").post("/studies/{open}/close", :empty)
  check_results(open, [
    `"model":"late","family":1,"weight":0.554677202,"error":0.204,"months_compared":576`,
    `"model":"filled","family":2,"weight":0.445322798,"error":0.545,"months_compared":720`,
    `"weight":0.554677202,"change":1.370}`,
    `"weight":0.445322798,"change":-78.250}`,
  ])
}

// This is from before designs had a climate, or pairs were published. It has README.md's first
// study twice, once published and once open.
const before_pairs = embed "stored-before-pairs/"

fn check_before_pairs() {
  (published, open) = ("066497ed3a3c80abbe70012f2afd6d5a", "066497ed4b3440a66e13397d0ef704ec")
  _ = log_in("cora").post("/studies/{open}/close", :empty)
  for id in [published, open] {
    shown = anonymous().get("/studies/{id}").body
    if not shown.contains(`"climate":null`) { panic("an old design isn't shown without a climate") }
    check_results(id, [
      `"model":"A","family":1,"weight":0.615384615,"error":0.500,"months_compared":24`,
      `"model":"A-copy","family":1,"weight":0.000000000,"error":0.500,"months_compared":24`,
      `"model":"B","family":2,"weight":0.384615385,"error":1.000,"months_compared":24`,
      `"spread":{"low":2.455,"median":2.455,"high":4.500,"mean":3.242}`,
    ])
  }

  :response(refused) = anonymous().send("/studies/{published}/results/pairs", web.Request {})
    else panic("there was no reply")
  if refused.status != 409 or not refused.body.contains(`"no_pairs"`) {
    panic("the study that was already published didn't get no_pairs")
  }

  only_pair = `{"a":"066497ed4bc4c8019eb1c0ead413d0ce","b":"066497ed4c16d082c40df31266eabc60",`
    + `"error_correlation":0.000,"bias_correlation":null,"related":false}`
  if anonymous().get("/studies/{open}/results/pairs").body != "\{\"pairs\":[{only_pair}]}".bytes {
    panic("the study that was weighed just now doesn't have its pair")
  }
}

// This is from before receipts warned of repeats. It has README.md's first study, still open.
const before_repeats = embed "stored-before-repeats/"

data Receipt is Json { id: Text, repeats: Text? }
data ReceiptList is Json { submissions: List<Receipt> }

fn check_before_repeats() {
  path: Url = "/studies/066498a1413a087f0c7352029ac29448/submissions"
  (a, b) = ("066498a141f9700e2b8633b2987aa2ac", "066498a1427e4000eddde1ec9a9067a6")
  ann = log_in("ann")
  listed = json.decode<ReceiptList>(ann.get(path).body).submissions
  if listed.map(receipt => receipt.repeats else "null") != ["null", a, "null"] {
    panic("the old receipts don't show that A-copy repeats A")
  }

  like_b: Text =
    `{"model":"B2","test":{"arctic":[0,0,0,0,0,0,0,0,0,0,0,0,3,3,3,3,3,3,3,3,3,3,3,3]},`
      + `"future":{"arctic":[5,5,5,5,5,5,5,5,5,5,5,5]}}`
  if json.decode<Receipt>(ann.post(path, :json(like_b)).body).repeats != some(b) {
    panic("a new submission doesn't name the old one that it repeats")
  }
}

// This is from when a range always used its models' own weights, and runs could end early or lack a
// season. It has an account named ann@example.org, and four studies. Two are README.md's first with
// A, B and a near copy of A that has no future, of which one is published. In the third, a model
// lacks January and February in 16 of its 30 baseline years. In the last, one ends six years early.
const before_family_parts = embed "stored-before-family-parts/"

fn check_before_family_parts() {
  (published, open) = ("06649a00829d08450dd7a1a6280fd1c9", "06649a0082b478a915de2f3a8b223cbb")
  (winterless, early) = ("06649a0082c41894f6e87348ba09b659", "06649a0082cfd0c35ca4574813cd2982")
  for id in [published, open, winterless, early] {
    shown = anonymous().get("/studies/{id}").body
    if not shown.contains(`"max_change":null`) { panic("an old design is shown with a max_change") }
  }

  cora = log_in("cora")
  invited = cora.post("/studies/{open}/centers", :json(`{"name":"ann@example.org"}`)).body
  if not invited.contains(`"centers":["ann","ann@example.org"]`) { panic("she wasn't invited") }

  for id in [open, winterless, early] { _ = cora.post("/studies/{id}/close", :empty) }
  for id in [published, open] {
    check_results(id, [
      `"model":"A","family":1,"weight":0.307691125,`,
      `"model":"B","family":2,"weight":0.384607503,`,
      `"model":"A2","family":1,"weight":0.307701372,`,
    ])
  }

  check_results(open, [`"spread":{"low":2.455,"median":2.455,"high":4.500,"mean":3.242}`])
  check_results(winterless, [`"weight":1.000000000,"change":3.000}`])
  check_results(early, [`"weight":0.592624907,"change":4.000}`, `"mean":2.778}`])
  check_ranges_are_kept(published)
}

fn check_ranges_are_kept(id: Str) {
  a = `{"submission":"06649a0082a8c0657a4741deb4ed466a","weight":0.307691125,"change":2.455}`
  b = `{"submission":"06649a0082aca8798c48ce3ceeade22f","weight":0.384607503,"change":4.500}`
  check_results(id, [`{"low":2.455,"median":4.500,"high":4.500,"mean":3.591}`, "[{a},{b}]"])
  for (family, shift, listed) in [
    (1, `{"low":2.045,"median":0.000,"high":0.000,"mean":0.909}`, b),
    (2, `{"low":0.000,"median":-2.045,"high":-2.045,"mean":-1.136}`, a),
  ] {
    body = anonymous().get("/studies/{id}/results/without/{family}").body
    if not body.contains("\"shift\":{shift},\"submissions\":[{listed}]") {
      panic("the published range without family {family} has changed")
    }
  }
}

// This is from when `Published` was declared in outcome.stet. It has README.md's first study,
// published with A, B and a near copy of A that has no future.
const before_tidying = embed "stored-before-tidying/"

fn check_before_tidying() {
  check_results("06649b9efab57836944da6e0699ad323", [
    `"model":"A","family":1,"weight":0.307691125,`,
    `"spread":{"low":2.455,"median":2.455,"high":4.500,"mean":3.242}`,
    `"weight":0.615372003,"change":2.455}`,
    `"weight":0.384607503,"change":4.500}`,
  ])
}

fn main() {
  with_data(before_bounds, check_before_bounds)
  with_data(before_pairs, check_before_pairs)
  with_data(before_repeats, check_before_repeats)
  with_data(before_family_parts, check_before_family_parts)
  with_data(before_tidying, check_before_tidying)
}
