// Why a request gets ERROR.
pub table Refusal | advice: Str {
  malformed       | "The request has the wrong form."
  conflict        | "This scan already ended in another way."
  unavailable     | "The request may not have been saved. Send it again."
}
