// What a series gives away. Each scene runs in two worlds that differ in one secret.
import server/scenarios { anonymous }
import server/two_worlds
import ../main { with_server }
import ../samples { biased, one_region, steady, with_gaps, wobbler, wobbling }
import ../series { Projection }
import ./stage { Cast, observe, publish, seal, set_up }

with scenarios

fn biased_model(bias: Int) -> Projection { one_region(biased(3, bias), biased(2, bias)) }

test "until closing, nobody can tell what Ann has sealed, even by sending the same" {
  set_time_limit(5m)
  two_worlds.run(
    with_server,
    worlds => {
      Cast { cora, ann, bo, study } = set_up(observed: [steady(3)])
      _ = worlds.secretly_either(
        owner: ann,
        outsiders: [cora, bo, anonymous()],
        () => seal(ann, study, "A1", wobbler(1, 2)),
        () => seal(ann, study, "A1", wobbler(2, 3)),
      )
      _ = seal(bo, study, "B1", wobbler(1, 2))
    },
    except: ["POST /studies/:id/close"],
  )
}

test "until closing, no center can tell what's observed, even by sealing the same" {
  set_time_limit(5m)
  two_worlds.run(with_server, worlds => {
    Cast { cora, ann, bo, study } = set_up(observed: [steady(3)])
    _ = worlds.secretly_either(
      owner: cora,
      outsiders: [ann, bo, anonymous()],
      () => observe(cora, study, [wobbling(1, 3)]),
      () => observe(cora, study, [with_gaps(wobbling(2, 5), [24, 25, 26, 27, 28, 29, 30])]),
    )

    // In one world A1 is perfect, and in the other B1 has few months to be compared in.
    _ = seal(ann, study, "A1", wobbler(1, 2))
    gappy = with_gaps(steady(3), [0, 1, 2, 3, 33, 34, 35])
    expect seal(bo, study, "B1", one_region(gappy, steady(2))).status() == 201
  })
}

test "after closing, a center's series show only through the results" {
  set_time_limit(5m)
  two_worlds.run(with_server, worlds => {
    Cast { cora, ann, bo, study } = set_up(observed: [steady(3)])
    sealed = worlds.secretly_either(
      owner: ann,
      outsiders: [cora, bo],
      () => seal(ann, study, "A1", biased_model(0)),
      () => seal(ann, study, "A1", biased_model(7)),
    )
    _ = publish(cora, study)
    _ = cora.get("{study}/results/without/1")
    _ = cora.get("{study}/results/pairs")
    for other in [cora, bo] {
      _ = other.delete("{study}/submissions/{sealed.text_at("id")}")
    }
  })
}

test "even after closing, nobody else can tell if Ann repeated a series exactly" {
  set_time_limit(5m)
  two_worlds.run(with_server, worlds => {
    Cast { cora, ann, bo, study } = set_up(observed: [steady(3)])
    path = "{study}/submissions"
    _ = seal(ann, study, "A1", biased_model(0))
    sealed = worlds.secretly_either(
      owner: ann,
      outsiders: [cora, bo],
      () => seal(ann, study, "A2", biased_model(0)),
      () => seal(ann, study, "A2", biased_model(7)),
    )

    // In one world, Bo has guessed A2.
    _ = seal(bo, study, "B1", biased_model(7))
    _ = cora.get(path)
    _ = publish(cora, study)
    for other in [cora, bo] { _ = other.delete("{path}/{sealed.text_at("id")}") }
  })
}

test "after closing, the observations show only through the results" {
  set_time_limit(5m)
  two_worlds.run(with_server, worlds => {
    Cast { cora, ann, study, .. } = set_up(observed: [steady(3)])
    _ = worlds.secretly_either(
      owner: cora,
      outsiders: [ann],
      () => observe(cora, study, [biased(3, 0)]),
      () => observe(cora, study, [biased(3, 7)]),
    )
    sealed = seal(ann, study, "A1", wobbler(1, 2))
    _ = publish(cora, study)
    _ = ann.get("{study}/results/without/1")
    _ = ann.get("{study}/results/pairs")
    _ = ann.delete("{study}/submissions/{sealed.text_at("id")}")
  })
}
