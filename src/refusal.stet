// Why a line was refused. The client is sent the message, and the log gets the case's name. No
// message repeats what was typed.
pub table Refusal    | message: Str {
  unknown_command    | "That isn't a command. Type HELP to see them."
  wrong_words        | "That command takes other words. Type HELP to see them."
  too_long           | "That line is too long."
  full               | "The server is full. Try again."
  bad_crew_number    | "A crew number is from 1 to 9999."
  bad_fix_number     | "A fix number is from 1 to 99,999."
  bad_name           | "A name is up to 200 bytes of printable text, with no PIN in it."
  bad_department     | "A department is up to 40 letters, digits and hyphens, but not ALL or a PIN."
  bad_reason         | "A reason is up to 200 bytes of printable text, with no double quote, and no six digits in a row, which might be a PIN."
  bad_pin            | "A PIN is 6 to 12 digits."
  bad_date           | "Write a date as in 2027-03-02."
  bad_time           | "Write a time on the 24-hour clock, as in 07:00 or 19:30."
  bad_rest           | "Write a minimum rest in hours, from 0.1 to 99.9, as in 11 or 10.5."
  wrong_pin          | "That crew number or PIN is wrong. Nothing was recorded."
  wrong_password     | "That isn't the office's password."
  cannot_check       | "That can't be checked just now. Wait a little, and try again."
  office_only        | "Only the office can do that. Sign in with OFFICE and its password."
  number_taken       | "Someone already has that crew number."
  no_such_member     | "Nobody has that crew number."
  no_such_department | "Nobody is in that department."
  not_active         | "That person is no longer on the crew."
  not_head           | "Only a department's head can post its wrap."
  wrap_ahead         | "A wrap can't be more than 2 hours ahead of now. An earlier wrap may need its date."
  wrap_too_far       | "A wrap has to be within 24 hours of now."
  wrap_too_old       | "A later day's wrap has already been posted."
  no_such_wrap       | "Your department has no wrap at that time to take back."
  too_many_wraps     | "That's too many wraps for one day."
  call_passed        | "That call time has already passed. Check the date."
  fix_out_of_reach   | "A fix's time, after any rounding, has to be before now, by at most 14 days."
  already_out        | "That person already has that out time."
  nothing_to_strike  | "That person has no such out time left to strike. OUTS lists them."
  nothing_to_mark    | "That person has no such call left to mark absent. CALLS lists them."
  fix_waiting        | "The same fix is already waiting."
  too_many_fixes     | "There are no more fix numbers."
  no_such_fix        | "There's no fix with that number for you to answer or withdraw."
  fix_not_waiting    | "That fix has already been answered or withdrawn."
  not_saved          | "That couldn't be saved, so nothing changed. Try again."
  maybe_saved        | "That may not have been saved. Send it again."
}
