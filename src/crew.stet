// Who is on the crew.
import ./pins
import ./rest { MinimumRest }

pub type CrewNumber = Int where 1 <= it <= 9_999

pub type Name = Text where is_name(it)

// One lower-case word, such as "camera" or "2nd-unit". In a command, "all" means everyone.
pub type Department = Text where is_department(it)

pub data Member {
  name: Name,
  department: Department,
  pin_hash: Text,
  minimum_rest: MinimumRest = rest.usual_minimum,
  is_head: Bool = false,
  is_active: Bool = true,  // false once they've left the production
}

// Something about a member that the office can change, apart from their PIN.
pub type Detail =
  | name(Name)
  | department(Department)
  | minimum_rest(MinimumRest)
  | head(Bool)
  | active(Bool)

pub fn Member.set(edit self, detail: Detail) {
  match detail {
    :name(name) => @name = name
    :department(department) => @department = department
    :minimum_rest(tenths) => @minimum_rest = tenths
    :head(is_head) => @is_head = is_head
    :active(is_active) => @is_active = is_active
  }
}

// Some of the crew, as the office names them.
pub data Selection {
  is_everyone: Bool = false,
  departments: Set<Department> = Set(),
  numbers: Set<CrewNumber> = Set(),
}

pub fn Selection.includes(self, number: CrewNumber, member: Member) -> Bool {
  @is_everyone or @departments.has(member.department) or @numbers.has(number)
}

fn is_name(text: Str) -> Bool {
  1 <= text.size <= 200
    and text.chars.all(c => not c.is_unsafe_to_print())
    and not pins.may_be_in(text)
}

fn is_department(text: Str) -> Bool {
  1 <= text.size <= 40
    and text != "all"
    and text.bytes.all(c => c is 'a'..='z' | '0'..='9' | '-')
    and text.bytes.any(c => c.is_letter())
    and not pins.may_be_in(text)
}
