// The frame of the two dialogs that promise money, which are Accept and Counter.
import locale
import ../../share/terms { Cost, dollars }
import ../../src/listing { Listed }
import ../../src/outlook { Outlook, Promised }
import ./decision_dialog { DecisionDialog, NoteField }
import ./disabled_owners { DisabledOwnerAlert, disabled_owners }
import ./stage_badge { StageBadge }

// It can't be sent until the officer has been told whether the owner is disabled, what else is
// promised at the address, and what it would push out. `outlook` is none until that has come.
pub view SpendingDialog(
  title: Str,
  confirm: Str,
  offer: Listed,
  cost: Cost,
  outlook: Outlook?,
  on.close,
  children: view(),
  has_note: Bool = false,
  ...form,
) {
  live disabled = disabled_owners()
  live is_known_to_fit = outlook is some(known) and cost <= known.remaining

  <DecisionDialog
    title={title}
    confirm={confirm}
    is_blocked={not (@is_known_to_fit and @disabled.is_known)}
    on.close={on.close()}
    ...
  >
    children()
    <DisabledOwnerAlert number={offer.number} property={offer.property}/>
    <SameAddress others={outlook?.same_address else []}/>
    <MoneyOutlook cost={cost} outlook={outlook}/>
    if has_note { <NoteField label="Note for the owner (optional)"/> }
  </DecisionDialog>
}

// The other offers at the address that the dialog has named, for the server to check.
pub fn named(outlook: Outlook?) -> List<Int> {
  outlook?.same_address.map(other => other.number) else []
}

view SameAddress(others: List<Promised>) {
  if not others.is_empty() {
    <div class="alert warning same-address" role="alert">
      <p>
        <strong>"Money is already promised at this address."</strong>
        " Go ahead only if this is another repair."
      </p>
      <ul>
        for other in others {
          <li>
            "{other.property} (offer {other.number}) " <StageBadge stage={other.stage}/>
            <p class="written">{other.repair}</p>
          </li>
        }
      </ul>
    </div>
  }
}

view MoneyOutlook(cost: Cost, outlook: Outlook?) {
  match outlook {
    none => <p class="muted">"Working out what this leaves of the budget…"</p>
    some(known) => <MoneyLeft cost={cost} outlook={known}/>
  }
}

view MoneyLeft(cost: Cost, outlook: Outlook) {
  if cost > outlook.remaining {
    <p class="alert danger">
      "This repair costs {dollars(cost)}, but only {dollars(outlook.remaining)} of the budget remains."
    </p>
  } else if outlook.pushed_out.is_empty() {
    <p class="muted">"This leaves {dollars(outlook.remaining - cost)} of the budget."</p>
  } else {
    <p class="alert warning">
      "This leaves {dollars(outlook.remaining - cost)} of the budget, so {locale.list(outlook.pushed_out)} would no longer fit."
    </p>
  }
}
