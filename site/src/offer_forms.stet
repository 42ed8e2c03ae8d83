// The forms in which an owner makes an offer and edits it.
import editing { Draft }
import icons { Icon }
import router
import ../../share/ranking { nearest_rate }
import ../../share/terms { Details, Phone, PropertyKind }
import ../../src/offer_page
import ../../src/offers
import ./layout { Field, Shell }
import ./wording { rate }

view NewOffer() at "/new" in Shell {
  var draft = Draft<Details>.blank()

  <title>"New offer"</title>
  <hgroup class="narrow-form">
    <h1>"Offer beds for a repair"</h1>
    <p>"The less a repair costs for each bed each month, the higher your offer ranks."</p>
  </hgroup>
  <form
    class="narrow-form"
    edits={edit @draft}
    key={0}
    on.submit={
      number = await Server.offers.make(form)
      form.reset()
      router.push("/offers/{number}")
    }
  >
    <DetailsFields details={edit @draft}/>
    <footer><button class="primary">"Send the offer"</button></footer>
  </form>
}

view EditOffer(number: Int) at "/offers/{number}/edit" in Shell {
  live offer = await Server.offer_page.get(number)
  var draft = Draft.of(@offer.details)

  <title>"Edit {@offer.listed.property}"</title>
  <h1 class="narrow-form">"Edit {@offer.listed.property}"</h1>
  <form
    class="narrow-form"
    edits={edit @draft}
    key={number}
    on.submit={
      await Server.offers.revise(number, form)
      router.push("/offers/{number}")
    }
  >
    if @offer.actions.has(:revise) and @offer.listed.stage is :checked(_) {
      <p class="alert warning">
        "If you change anything but your phone number, your offer leaves the ranking until an officer has checked it again."
      </p>
    }
    if @offer.actions.has(:revise) {
      <DetailsFields details={edit @draft}/>
    } else {
      <div class="card stack">
        <p>"Only the phone number can be changed now."</p>
        <PhoneField phone={edit @draft.contact.phone}/>
      </div>
    }
    <footer>
      <button
        type="button"
        on.click={
          form.reset()
          router.push("/offers/{number}")
        }
      >
        "Cancel"
      </button>
      <button class="primary">"Save changes"</button>
    </footer>
  </form>
}

view PhoneField(edit phone: Draft<Phone>) {
  <Field label="Phone" type="tel" autocomplete="tel" value={edit @phone} required/>
}

view DetailsFields(edit details: Draft<Details>) {
  <div class="card stack">
    <h2><Icon name={icons.house}/>"Your property"</h2>
    <Field label="Property name" value={edit @details.terms.property} required/>
    <div class="pair">
      <div>
        <label>
          "Kind"
          <select value={edit @details.terms.kind} required>
            <option value="">"Choose…"</option>
            for kind in PropertyKind.all { <option value={kind.name}>{kind.label}</option> }
          </select>
        </label>
      </div>
      <Field label="Town or district" value={edit @details.terms.area} required/>
    </div>
    <div class="pair">
      <Field label="Street address" value={edit @details.contact.address} required/>
      <PhoneField phone={edit @details.contact.phone}/>
    </div>
    <p class="muted">"Only you and the recovery office can see your offer."</p>
  </div>
  <div class="card stack">
    <h2><Icon name={icons.hammer}/>"The repair"</h2>
    <div>
      <label>
        "What needs repairing" <textarea value={edit @details.terms.repair} required></textarea>
      </label>
    </div>
    <Field
      label="Your estimate in dollars"
      hint="An officer will check this figure."
      inputmode="decimal"
      value={edit @details.terms.estimate}
      required
    />
  </div>
  <div class="card stack">
    <h2><Icon name={icons.bed_double}/>"What you offer in return"</h2>
    <div class="pair">
      <Field label="Beds" inputmode="numeric" value={edit @details.terms.beds} required/>
      <Field label="Months" inputmode="numeric" value={edit @details.terms.months} required/>
    </div>
    match (
      @details.terms.estimate.value(),
      @details.terms.beds.value(),
      @details.terms.months.value(),
    ) {
      (some(cost), some(beds), some(months)) => {
        <p class="alert" role="status">
          "By your estimate, that's {rate(nearest_rate(cost, beds, months))} per bed per month."
        </p>
      }
      else => {}
    }
    <p class="muted">
      "You can withdraw until the office accepts. After that, these beds and months are promised."
    </p>
  </div>
}
