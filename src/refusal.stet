// Every reason to refuse a request. A case's name is the code in its `error` line.

const commands =
  "the commands are open, result, discard, tried, confirm, abandon, priors, catalog and quit"

const usage = "the forms are open MODEL MINUTES [SYMPTOM ...], result TEST pass|fail, "
  + "discard TEST, tried FAULT, confirm FAULT, abandon [SESSION], priors MODEL, catalog and quit"

pub table Refusal | advice: Str {
  unknown_command | commands
  bad_arguments   | usage
  line_too_long   | "that line was ignored"
  unknown_model   | "the catalog lists the models"
  unknown_symptom | "the catalog lists the symptoms"
  unknown_test    | "the catalog lists the tests"
  unknown_fault   | "the ranking lists this model's faults"
  unknown_session | "check the id and send it again"
  already_run     | "this session has a result for that test"
  no_result       | "this session has no result for that test"
  already_tried   | "this session has ruled out that fault"
  last_fault      | "no other fault would remain, so the catalog may lack the cause"
  no_session      | "open a session first"
  session_open    | "end this session first"
  abandoned       | "this session was abandoned, so its repair wasn't counted"
  unavailable     | "the repair history can't be reached, so try again"
  in_doubt        | "the repair may have been counted, and it's safe to confirm it again"
  full            | "the server has too many connections"
}
