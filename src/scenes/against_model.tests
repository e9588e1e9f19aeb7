// Compares the whole server with the plain model in src/model.tests.
import random
import server/scenarios { close, wait }
import ../clients { join, receive, send }
import ../main { with_server_at }
import ../model { Action, Model, Who }

with scenarios

type Steps = List<(Who, Action)> where it.size <= 40

fn without_explanations(output: Str) -> Text {
  var text = ""
  for line in output.split('\n') {
    words = line.words().list()
    text.add(if words is ["error", code, ..] { "error {code}\n" } else { "{line}\n" })
  }

  _ = text.pop()
  text
}

// A client that's waiting for its advance sends nothing.
fn expect_to_agree_with_model(steps: [(Who, Action)]) {
  with_server_at("1000000", () => {
    for who in Who.all { join(who.name) }
    var model = Model()
    for (actor, action) in steps {
      if model.is_waiting(actor) { continue }
      if action is :reconnect {
        close(actor.name)
        wait(1s)
      }

      line = model.act(actor, action)
      expect without_explanations(send(actor.name, line)) == model.take_output(actor)
      for who in Who.all {
        output = model.take_output(who)
        if model.is_waiting(who) {
          expect receive(who.name) == output
        } else {
          expect send(who.name, "who\nload\nwaits\nclashes\n") == output + model.reports()
        }
      }
    }
  })
}

test "the server agrees with a plain model" (steps: Steps) { expect_to_agree_with_model(steps) }

// Generated runs are mostly short, and seldom build up a queue.
test "the server agrees with the model over a long, crowded run" {
  var rng = random.new(each(0..4)), steps = List<(Who, Action)>()
  for _ in 0..300 {
    action: Action = match rng.below(12) {
      0..=4 => :send(rng.below(4), rng.below(9))
      5 | 6 => :advance(rng.below(301))
      7 => :advance_to_frame_end
      8 | 9 => :filter([(rng.below(4), rng.below(4)), (rng.below(4), rng.below(4))])
      10 => :echo(rng.below(2) == 0)
      else => :reconnect
    }

    steps.push((Who.all[rng.below(3)], action))
  }

  expect_to_agree_with_model(steps)
}

// Nor do they often come to a turn. Here the sprayer mostly advances, and the others take turns.
test "the server agrees with the model over a long run in lockstep" {
  var rng = random.new(each(0..8)), steps = List<(Who, Action)>()
  for _ in 0..400 {
    program: Who = if rng.below(2) == 0 { :baler } else { :tractor }
    anyone = Who.all[rng.below(3)]
    steps.push(match rng.below(32) {
      0..=3 => (anyone, :send(rng.below(4), rng.below(2)))
      4..=8 => (:sprayer, :advance(rng.below(301)))
      9 => (anyone, :advance_to_frame_end)
      10 | 11 => (anyone, :filter([(rng.below(4), rng.below(4))]))
      12 => (anyone, :echo(rng.below(2) == 0))
      13..=15 => (program, :lockstep(true))
      16..=19 => (program, :wake_in([0, 1, 67, 75, 134][rng.below(5)]))
      20 => (anyone, :lockstep(false))
      21 => (anyone, if rng.below(2) == 0 { :reconnect } else { :wake_off })
      22 => (anyone, :halt)
      else => (program, :done)
    })
  }

  expect_to_agree_with_model(steps)
}

// Nor do they often find a frame to withdraw. Here the baler takes a turn for each that it hears.
test "the server agrees with the model over a long run of withdrawals" {
  var rng = random.new(each(0..4))
  var steps: List<(Who, Action)> = [(:baler, :filter([(0, 1)])), (:baler, :lockstep(true))]
  for _ in 0..300 {
    anyone = Who.all[rng.below(3)]
    steps.push(match rng.below(16) {
      0..=5 => (anyone, :send(rng.below(4), rng.below(9)))
      6..=9 => (anyone, :withdraw(rng.below(4)))
      10 | 11 => (:sprayer, :advance(rng.below(301)))
      12 => (:sprayer, :advance_to_frame_end)
      13 => (:tractor, :reconnect)
      else => (:baler, :done)
    })
  }

  expect_to_agree_with_model(steps)
}
