// What an officer is told of an owner who is disabled. Only an officer's screen may draw these.
import ../../src/people

// `has` and `is_mailed` take an offer's number, and both are false until the server has answered.
pub helper disabled_owners() {
  live offers = Server.people.offers_of_disabled()
  pub live is_known = @offers is not none

  pub fn has(number: Int) -> Bool { @offers?.has(number) == true }
  pub fn is_mailed(number: Int) -> Bool { @offers?.has(number) == false }
}

pub view DisabledOwnerBadge(number: Int) {
  live disabled = disabled_owners()

  if @disabled.has(number) {
    <span class="badge danger disabled-owner">"Owner disabled"</span>
  }
}

pub view DisabledOwnerAlert(number: Int, property: Str) {
  live disabled = disabled_owners()

  if @disabled.has(number) {
    <p class="alert warning disabled-owner" role="alert">
      "The owner of {property} is disabled, so they get no mail and can't sign in."
    </p>
  }
}

// Says whether the owner will hear of a change to a stay.
pub view OwnerMail(number: Int, property: Str) {
  live disabled = disabled_owners()

  if @disabled.is_mailed(number) { <p>"The owner is mailed."</p> }
  <DisabledOwnerAlert number={number} property={property}/>
}
