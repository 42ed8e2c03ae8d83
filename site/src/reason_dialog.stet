// The dialog for each way of saying no that takes nothing but a note.
import calls { Seen }
import ../../share/events { Note }
import ../../src/answers
import ../../src/decisions
import ../../src/steps { Version }
import ./decision_dialog { DecisionDialog, NoteField }

pub table Refusal   | title: Str               | confirm: Str          | needs_reason: Bool {
  decline           | "Decline the counter?"   | "Decline the counter" | false
  decline_opening   | "Keep the old nights?"   | "Decline the request" | false
  take_back_opening | "Take back the request?" | "Take it back"        | false
  withdraw          | "Withdraw this offer?"   | "Withdraw the offer"  | false
  take_back         | "Take back the counter?" | "Take it back"        | false
  turn_down         | "Turn down this offer?"  | "Turn it down"        | true
}

table consequence(refusal: Refusal) -> Str {
  :decline                               => "Your offer stays in the ranking as you made it, but money is no longer held for it."
  :decline_opening or :take_back_opening => "The opening day and the nights stay as they are."
  :withdraw                              => "It leaves the ranking for good. You can make a new offer later."
  :take_back                             => "The offer stays in the ranking as its owner made it, and the held money is freed."
  :turn_down                             => "It leaves the ranking for good. Its owner can make a new offer."
}

pub view ReasonDialog(refusal: Refusal, seen: Seen<Version>, on.close) {
  <DecisionDialog
    title={refusal.title}
    confirm={refusal.confirm}
    is_destructive={refusal is :withdraw | :turn_down}
    on.close={on.close()}
    on.submit={
      await send(refusal, seen, form)
      await on.close()
    }
  >
    <p>{consequence(refusal)}</p>
    <NoteField
      label={if refusal.needs_reason { "Reason, for the owner" } else { "Note (optional)" }}
      required={refusal.needs_reason}
    />
  </DecisionDialog>
}

fn send(refusal: Refusal, seen: Seen<Version>, note: Note) {
  match refusal {
    :decline => await Server.answers.decline(seen, note)
    :decline_opening => await Server.answers.decline_opening(seen, note)
    :take_back_opening => await Server.decisions.take_back_opening(seen, note)
    :withdraw => await Server.answers.withdraw(seen, note)
    :take_back => await Server.decisions.take_back(seen, note)
    :turn_down => await Server.decisions.turn_down(seen, note)
  }
}
