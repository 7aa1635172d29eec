// Why a request gets ERROR.
pub table Refusal   | advice: Str {
  malformed         | "The request has the wrong form."
  unknown_serial    | "No route has a prefix that matches this serial number."
  unknown_operation | "The board's route has no such operation. Correct the result, or withdraw it."
  not_offered       | "This wasn't on the scan's PROCEED. If it was done, it needs a new scan id."
  scan_ended        | "This scan has ended. A new visit needs a new scan id."
  conflict          | "This scan already has a result. Any other needs a new scan id."
  held              | "This scan's result holds the board. Correct it, or withdraw it."
  not_held          | "No such result holds this board."
  not_started       | "This board hasn't started its route. Check its serial number."
  not_allowed       | "Only the quarantine station of the board's route may release or scrap it."
  scrapped          | "This board has been scrapped, and that's final."
  stale             | "That isn't the board's total of entries. LOOK again before you decide."
  not_stopped       | "This board isn't stopped."
  history_full      | "This board has had too many visits, and belongs in quarantine."
  unavailable       | "The request may not have been saved. Send it again."
}
