// privacy.stet proves that commands ignore other accounts. These scenes also cover signing in, and
// the account that a connection passes on.
import tasks
import server/scenarios
import ./client { Client, ann, define_tables, sign_in, with_server }
import ./steps { Step, Steps, take_step }

with scenarios

test "another account can't see or touch a batch" {
  with_server(acme => {
    acme.stage("b", [ann])
    zenith = sign_in("zenith", "zenith")
    expect acme.items("TABLES").size == 2
    expect zenith.items("TABLES") == []
    expect zenith.items("BATCHES") == []
    for request in [
      "SEND b 2 1\nx",
      "STATUS b",
      "ROWS b",
      "SUMMARY b",
      "RULES b",
      `CLEAN b orders id {}`,
      "REPAIR b 1 x",
      "COMMIT b",
      "DISCARD b",
    ] {
      expect zenith.send(request) == "ERR missing there's no batch b"
    }

    expect acme.send("DISCARD b") == "OK"
    expect acme.items("BATCHES") == []
  })
}

test "two accounts that page through batches of one name each see their own" {
  with_server(acme => {
    zenith = sign_in("zenith", "zenith")
    expect zenith.send(define_tables) == "OK"
    acme.stage("b", [`orders {"id":1}`])
    zenith.stage("b", [`orders {"id":"x"}`])
    for _ in 0..3 {
      expect acme.fates("b") == ["inserted"]
      expect zenith.fates("b") == ["bad_value"]
    }

    expect acme.send("DISCARD b") == "OK"
    acme.stage("b", ["x"])
    expect acme.fates("b") == ["malformed"]
    expect zenith.fates("b") == ["bad_value"]
  })
}

// Zenith takes its steps while nobody else has batches or records. Then Ann takes the same ones,
// at the same time as Anna, whose name starts with hers, takes others.
fn expect_same_replies(steps: [(Step, Step)], interleave: fn(Client, Step, Client, Step) -> Text) {
  clients = ["zenith", "ann", "anna"].map(account => sign_in(account, account))
  for client in clients { expect client.send(define_tables) == "OK" }

  alone = steps.map(((step, _)) => take_step(clients[0], step))
  for i, (step, other_step) in steps {
    expect interleave(clients[1], step, clients[2], other_step) == alone[i]
  }
}

test "an account gets the same replies whatever another does" (steps: Steps) {
  with_server(_ => expect_same_replies(steps, (client, step, other, other_step) => {
    _ = take_step(other, other_step)
    take_step(client, step)
  }))
}

test "accounts that load the same keys at once don't affect each other" {
  steps: List<(Step, Step)> = [
    (:load(0, 0, 0), :load(0, 1, 1)),
    (:order(0, 1), :commit(0, 0)),
    (:commit(0, 1), :load(1, 0, 1)),
    (:load(1, 1, 0), :commit(1, 0)),
    (:repair(1, 1), :discard(1)),
  ]

  with_server(_ => simulate(only: [], () => {
    expect_same_replies(steps, (client, step, other, other_step) => {
      tasks.all(() => take_step(client, step), () => take_step(other, other_step)).0
    })
  }))
}
