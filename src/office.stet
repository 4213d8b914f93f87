// Carries out the office's commands.
import logging
import ./crew { CrewNumber, Member }
import ./protocol { OfficeCommand }
import ./replies
import ./state { database, save }

// Returns the reply.
pub fn run(command: OfficeCommand) -> Text {
  match command {
    :add(number, department, name) => add(number, Member { name, department })
    :list_crew => replies.crew_list(database.state().members.all().to_list())
  }
}

fn add(number: CrewNumber, member: Member) -> Text {
  save(state => state.add_member(number, member))
  logging.info("member added", [("crew", "{number}")])
  "OK Added {replies.who(number, member)}."
}
