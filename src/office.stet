// Carries out the office's commands.
import logging
import net
import server/account
import server/credentials
import ./crew { CrewNumber, Member }
import ./protocol { OfficeCommand }
import ./refusal { Refusal }
import ./replies
import ./state { database, save }

// Shows that a connection has given the office's password.
pub check SignedIn {}

pub fn sign_in(socket: net.Conn, password: credentials.Password, office_hash: Str) -> SignedIn {
  match account.authenticate_conn(socket, password, name => some((name, office_hash, 0))) {
    :known(_) => {}
    :down | :failed(_) => fail Refusal.cannot_check
    :bad | :bad_with_reason(_) | :unknown | :expired => fail Refusal.wrong_password
  }

  logging.info("office signed in")
  SignedIn {}
}

// Returns the reply.
pub fn run(_signed_in: SignedIn, command: OfficeCommand) -> Text {
  match command {
    :add(number, pin, department, name) =>
      add(number, Member { name, department, pin_hash: pin.hash() })
    :list_crew => replies.crew_list(database.state().members.all().to_list())
  }
}

fn add(number: CrewNumber, member: Member) -> Text {
  save(state => state.add_member(number, member))
  logging.info("member added", [("crew", "{number}")])
  "OK Added {replies.who(number, member)}."
}
