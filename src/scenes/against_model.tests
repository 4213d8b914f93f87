// Compares the server's replies with the plain model's, over several days of drawn commands.
import random
import server/scenarios { checkpoint, move_clock, power_loss, start, wait }
import ../model { date_of, day_length, hour, minute, Model, Person }
import ./draws { departments, draw_command, draw_fix_command, draw_next_time }
import ./steps { office, send, with_server, wrong_pin }

with scenarios

// The model's zone is this many seconds ahead of UTC, so its tenths and its dates aren't UTC's.
const model_offset = 5 * hour + 45 * minute

fn compare_with_model(seed: u64, with_fixes: Bool) {
  with_server(zone: "{model.zone_name}-5:45", () => {
    var rng = random.new(seed), connection = "office"

    // It's always half past a minute, so the time that a line takes to arrive changes nothing.
    var plain = Model { now: (checkpoint().at / 60_000 + 1) * minute + 30 + model_offset }
    for number in 1..=3 {
      person = Person { number, pin: 111_000 + number, department: departments[number % 2] }
      plain.people.push(person)
      expect office("ADD {number} {person.pin} {person.department} Pat").starts_with("OK")
      expect office("SET {number} HEAD yes") == plain.set(Person { ..person, is_head: true })
    }

    for step in 0..180 {
      plain.now = draw_next_time(edit rng, plain)
      if rng.below(50) == 0 {
        power_loss()
        start([])
        connection = "office-{step}"
        _ = office("CREW", connection)
      }

      move_clock(Duration.from_ms((plain.now - model_offset) * 1_000 - checkpoint().at))
      (line, wanted) = draw_command(edit rng, edit plain)
      expect (step, line, send(connection, line)) == (step, line, wanted)
      if wanted == wrong_pin { wait(5s) }  // Otherwise the right one might have to wait.

      if with_fixes {
        (fix_line, fix_reply) = draw_fix_command(edit rng, edit plain)
        expect (step, fix_line, send(connection, fix_line)) == (step, fix_line, fix_reply)
        if fix_reply == wrong_pin { wait(5s) }
      }
    }

    for day in -8..=2 {
      at = plain.now + day * day_length
      expect send(connection, "CALLS {date_of(at)}") == plain.list_calls(at, with_rested: true)
      expect send(connection, "OUTS {date_of(at)}") == plain.list_outs(at)
      expect send(connection, "FIXES {date_of(at)}") == plain.list_fixes(at)
    }
  })
}

test "over several days of commands, every reply is the plain model's" (seed: u64) {
  set_time_limit(120s)
  compare_with_model(seed, with_fixes: false)
}

test "with fixes among the commands, every reply is still the plain model's" (seed: u64) {
  set_time_limit(120s)
  compare_with_model(seed, with_fixes: true)
}
