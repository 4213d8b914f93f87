// Carries out the commands that crew members give with their PINs.
import logging
import net
import zone { Zone }
import ./crew { CrewNumber }
import ./local_time
import ./out_times { SignOut }
import ./pins { Pin }
import ./protocol { CrewCommand }
import ./replies
import ./state { database, save }

// Returns the reply.
pub fn run(
  socket: net.Conn,
  number: CrewNumber,
  pin: Pin,
  command: CrewCommand,
  time_zone: Zone,
) -> Text {
  // **A wrong PIN changes no record.**
  claim before save(_) { pins.Pin.check(number: number) returned _ }

  now = Clock.now()  // Read this first, since checking a PIN may mean waiting in a queue.
  pin_hash = database.state().members.get(number)?.pin_hash
  signer = pin.check(socket, number, pin_hash)
  match command {
    :sign_out => sign_out(signer, now, time_zone)
  }
}

fn sign_out(signer: pins.RightPin, now: Moment, time_zone: Zone) -> Text {
  record = SignOut(now, time_zone.offset_at(now).seconds)
  member = save(state => state.sign_out(signer, record))
  logging.info("signed out", [("crew", "{signer.number}"), ("out_at", "{record.out_at}")])
  "OK {replies.who(signer.number, member)} is out at {local_time.show(time_zone, record.out_at)}."
}
