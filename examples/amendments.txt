Case "dental"
  May move: +442079460010..+442079460019
  Held: +442079460020..+442079460024, +442079460050
  Would strand the service "lift alarm"
  Correction: splits_group holds +442079460020..+442079460024
    Ask for these numbers too, or leave out those that must stay with them: +442079460025..+442079460029
  Correction: strands_service holds +442079460050
    Release the stranded services, or leave these numbers out: +442079460050
  Objection "splits_group"
    Upheld: +442079460020..+442079460024
    Unsupported by the records: +442079460010..+442079460019, +442079460050
  Proposed amendment
    Ask for: +442079460010..+442079460029
    Added, as they must stay with requested numbers: +442079460025..+442079460029
    Left out for strands_service: +442079460050
    To release before its numbers can move: the service "lift alarm"

Case "mobile"
  May move: +447700900123
  Objection "name_mismatch"
    Unsupported by the records: +447700900123
  Objection "unpaid_balance"
    Unsupported, as it isn't a permitted ground: +447700900123
  No amendment is needed: the request can go through as it's written
