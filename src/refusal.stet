// Why a command was refused. The client is sent the name, which is for its program, and the advice,
// which is for the student.
pub table Refusal | advice: Str {
  unknown_command | "that isn't a command"
  bad_arguments   | "an argument is missing, extra or out of range"
  no_sheet        | "open a sheet first"
  sheet_is_open   | "finish this sheet first"
  off_paper       | "the window has to be on the paper"
  unknown_letter  | "the plotter can't write one of those letters"
  too_far         | "that point is too far from the paper"
  too_detailed    | "that graph has too much detail, so try a smaller part of it"
  not_finished    | "the sheet isn't finished yet"
  no_such_sheet   | "no sheet has that id"
  too_many_sheets | "there's no room for another sheet, so try later"
}

pub fn Refusal.reply(self) -> Text {
  claim result.starts_with("error ")

  "error {@name} {@advice}\n"
}
