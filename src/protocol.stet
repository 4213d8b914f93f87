// Parses a line into a request.
import time { Date, TimeOfDay }
import unicode
import server/credentials
import ./crew { CrewNumber, Department, Detail, Name, Selection }
import ./fixes { FixNumber, Kind, Reason }
import ./pins { Pin }
import ./refusal { Refusal }
import ./rest { MinimumRest }

pub type Request =
  | help
  | quit
  | crew(number: CrewNumber, pin: Pin, command: CrewCommand)
  | sign_in(credentials.Password)
  | office(OfficeCommand)

pub type CrewCommand =
  | sign_out
  | wrap(Date?, TimeOfDay)
  | unwrap(Date?, TimeOfDay)
  | list_own_fixes
  | answer(fix: FixNumber, agrees: Bool, reason: Reason?)

pub type OfficeCommand =
  | add(number: CrewNumber, pin: Pin, department: Department, name: Name)
  | set_pin(CrewNumber, Pin)
  | set(CrewNumber, Detail)
  | list_crew
  | list_outs(Date)
  | call(Date, TimeOfDay, Selection)
  | cancel(Date, Selection)
  | list_short(Date)
  | list_calls(Date)
  | fix(CrewNumber, Kind, Date, TimeOfDay, Reason?)
  | withdraw(FixNumber)
  | list_fixes(Date)
  | list_unsettled_fixes

// How many arguments come before any reason, in a FIX and in an answer.
const fix_arguments = 4
const answer_arguments = 3

pub fn parse(line: [u8]) -> Request {
  text = line.trim().utf8() else fail refusal_for_bad_utf8(line)
  words = text.words().list()
  command = words.first() else fail Refusal.unknown_command
  arguments = words[1..]
  match command.upper_ascii() {
    "HELP" => :help
    "QUIT" => :quit
    "OUT" => parse_plain(arguments, :sign_out)
    "WRAP" => parse_wrap(arguments, (date, time_of_day) => :wrap(date, time_of_day))
    "UNWRAP" => parse_wrap(arguments, (date, time_of_day) => :unwrap(date, time_of_day))
    "MINE" => parse_plain(arguments, :list_own_fixes)
    "AGREE" => parse_answer(arguments, agrees: true)
    "DISPUTE" => parse_answer(arguments, agrees: false)
    "OFFICE" => :sign_in(parse_password(text[command.size..].trim()))
    "ADD" => :office(parse_add(arguments))
    "SET" => :office(parse_set(arguments))
    "CREW" => if arguments.is_empty() { :office(:list_crew) } else { fail Refusal.wrong_words }
    "OUTS" => :office(:list_outs(parse_only_date(arguments)))
    "CALL" => :office(parse_call(arguments))
    "CANCEL" => :office(parse_cancel(arguments))
    "SHORT" => :office(:list_short(parse_only_date(arguments)))
    "CALLS" => :office(:list_calls(parse_only_date(arguments)))
    "FIX" => :office(parse_fix(arguments))
    "WITHDRAW" => :office(parse_withdraw(arguments))
    "FIXES" if arguments.is_empty() => :office(:list_unsettled_fixes)
    "FIXES" => :office(:list_fixes(parse_only_date(arguments)))
    _ if command[0].is_digit() => parse_plain(words, :sign_out)
    else => fail Refusal.unknown_command
  }
}

// A terminal with another encoding can garble a reason, and leave the command before it readable.
fn refusal_for_bad_utf8(line: [u8]) -> Refusal {
  words = line.words().list()
  arguments = match words.first()?.utf8_lossy().upper_ascii() {
    some("FIX") => fix_arguments
    some("DISPUTE") => answer_arguments
    else => return :unknown_command
  }

  is_readable = words.first_items(1 + arguments).all(word => word.utf8() is not none)
  if is_readable { :bad_reason } else { :unknown_command }
}

// Reads a command that takes only a crew number and a PIN.
fn parse_plain(arguments: [Str], command: CrewCommand) -> Request {
  [number, pin] = arguments else fail Refusal.wrong_words
  :crew(parse_crew_number(number), parse_pin(pin), command)
}

fn parse_answer(arguments: [Str], agrees: Bool) -> Request {
  [number, pin, fix] = arguments.first_items(answer_arguments) else fail Refusal.wrong_words
  reason = arguments[answer_arguments..]
  if agrees and not reason.is_empty() { fail Refusal.wrong_words }
  :crew(
    parse_crew_number(number),
    parse_pin(pin),
    :answer(parse_fix_number(fix), agrees, parse_reason(reason)),
  )
}

fn parse_wrap(arguments: [Str], to_command: fn(Date?, TimeOfDay) -> CrewCommand) -> Request {
  [number, pin, ..] = arguments else fail Refusal.wrong_words
  command = match arguments[2..] {
    [clock] => to_command(none, parse_time(clock))
    [date, clock] => to_command(parse_date(date), parse_time(clock))
    else => fail Refusal.wrong_words
  }

  :crew(parse_crew_number(number), parse_pin(pin), command)
}

fn parse_password(text: Str) -> credentials.Password {
  if text.is_empty() { fail Refusal.wrong_words }
  credentials.wrap_password("office", text)
}

fn parse_add(arguments: [Str]) -> OfficeCommand {
  [number, pin, department, _, ..] = arguments else fail Refusal.wrong_words
  :add(
    parse_crew_number(number),
    parse_pin(pin),
    parse_department(department),
    parse_name(arguments[3..]),
  )
}

fn parse_set(arguments: [Str]) -> OfficeCommand {
  [crew_word, detail, value, ..] = arguments else fail Refusal.wrong_words
  number = parse_crew_number(crew_word)
  match detail.upper_ascii() {
    "NAME" => :set(number, :name(parse_name(arguments[2..])))
    _ if arguments.size > 3 => fail Refusal.wrong_words
    "PIN" => :set_pin(number, parse_pin(value))
    "DEPARTMENT" => :set(number, :department(parse_department(value)))
    "REST" => :set(number, :minimum_rest(parse_rest(value)))
    "HEAD" => :set(number, :head(parse_yes_or_no(value)))
    "ACTIVE" => :set(number, :active(parse_yes_or_no(value)))
    else => fail Refusal.wrong_words
  }
}

fn parse_call(arguments: [Str]) -> OfficeCommand {
  [date, clock, _, ..] = arguments else fail Refusal.wrong_words
  :call(parse_date(date), parse_time(clock), parse_selection(arguments[2..]))
}

fn parse_cancel(arguments: [Str]) -> OfficeCommand {
  [date, _, ..] = arguments else fail Refusal.wrong_words
  :cancel(parse_date(date), parse_selection(arguments[1..]))
}

fn parse_fix(arguments: [Str]) -> OfficeCommand {
  [number, kind_word, date, clock] =
    arguments.first_items(fix_arguments) else fail Refusal.wrong_words
  kind = Kind.from_name(kind_word.lower_ascii()) else fail Refusal.wrong_words
  :fix(
    parse_crew_number(number),
    kind,
    parse_date(date),
    parse_time(clock),
    parse_fix_reason(arguments[fix_arguments..]),
  )
}

// It follows a time, so an "am" or a "pm" at its start was meant as part of that.
fn parse_fix_reason(words: [Str]) -> Reason? {
  bare = unicode.split_where(words.join(" "), unicode.is_punctuation_or_symbol).join("")
  if unicode.words(bare).first()?.lower_ascii() is some("am" | "pm") { fail Refusal.bad_time }
  parse_reason(words)
}

fn parse_withdraw(arguments: [Str]) -> OfficeCommand {
  [fix] = arguments else fail Refusal.wrong_words
  :withdraw(parse_fix_number(fix))
}

fn parse_selection(words: [Str]) -> Selection {
  var selection = Selection {}
  for word in words {
    if word.equals_no_case_ascii("all") {
      selection.is_everyone = true
    } else if word.bytes.all(byte => byte.is_digit()) {
      selection.numbers.add(parse_crew_number(word))
    } else {
      selection.departments.add(parse_department(word))
    }
  }

  selection
}

// Reads hours, such as "11" or "10.5".
fn parse_rest(word: Str) -> MinimumRest {
  (hours, fraction) = word.cut('.')
  tenth = fraction else "0"
  if hours.size > 2 or tenth.size != 1 or hours.is_empty() { fail Refusal.bad_rest }
  tenths = "{hours}{tenth}".parse_digits(10) else fail Refusal.bad_rest
  MinimumRest.of(tenths) else fail Refusal.bad_rest
}

fn parse_yes_or_no(word: Str) -> Bool {
  match word.lower_ascii() {
    "yes" => true
    "no" => false
    else => fail Refusal.wrong_words
  }
}

fn parse_only_date(arguments: [Str]) -> Date {
  [date] = arguments else fail Refusal.wrong_words
  parse_date(date)
}

fn parse_date(word: Str) -> Date {
  date = Date.parse(word) else fail Refusal.bad_date

  // The calendar ends with this year, so not all of its local times can be shown.
  if date.year == 9999 { fail Refusal.bad_date }
  date
}

// Reads "07:00" or "7:00".
fn parse_time(word: Str) -> TimeOfDay {
  if word.size is not 4 | 5 { fail Refusal.bad_time }
  TimeOfDay.parse(word.pad_start(5, '0')) else fail Refusal.bad_time
}

fn parse_crew_number(word: Str) -> CrewNumber {
  if pins.may_be_in(word) { fail Refusal.bad_crew_number }  // A PIN may begin with zeros.
  number = word.parse_digits(10) else fail Refusal.bad_crew_number
  CrewNumber.of(number) else fail Refusal.bad_crew_number
}

fn parse_fix_number(word: Str) -> FixNumber {
  if pins.may_be_in(word) { fail Refusal.bad_fix_number }
  number = word.parse_digits(10) else fail Refusal.bad_fix_number
  FixNumber.of(number) else fail Refusal.bad_fix_number
}

fn parse_pin(word: Str) -> Pin { pins.parse(word) else fail Refusal.bad_pin }

fn parse_department(word: Str) -> Department {
  Department.of(word.lower_ascii()) else fail Refusal.bad_department
}

fn parse_name(words: [Str]) -> Name { Name.of(words.join(" ")) else fail Refusal.bad_name }

fn parse_reason(words: [Str]) -> Reason? {
  if words.is_empty() { return none }
  some(Reason.of(words.join(" ")) else fail Refusal.bad_reason)
}
