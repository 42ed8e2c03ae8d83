// The form in which an owner makes an offer.
import editing { Draft }
import icons { Icon }
import router
import ../../share/terms { PropertyKind, Terms }
import ../../src/offers
import ./layout { Field, Shell }

view NewOffer() at "/new" in Shell {
  var draft = Draft<Terms>.blank()

  <title>"New offer"</title>
  <hgroup class="narrow-form">
    <h1>"Offer beds for a repair"</h1>
    <p>"The less a repair costs for each bed each month, the higher your offer ranks."</p>
  </hgroup>
  <form
    class="narrow-form"
    edits={edit @draft}
    key={0}
    on.submit={
      _ = await Server.offers.make(form)
      form.reset()
      router.push("/")
    }
  >
    <TermsFields terms={edit @draft}/>
    <footer><button class="primary">"Send the offer"</button></footer>
  </form>
}

view TermsFields(edit terms: Draft<Terms>) {
  <section class="card stack">
    <h2><Icon name={icons.house}/>"Your property"</h2>
    <Field label="Property name" value={edit @terms.property} required/>
    <div class="pair">
      <div>
        <label>
          "Kind"
          <select value={edit @terms.kind} required>
            <option value="">"Choose…"</option>
            for kind in PropertyKind.all { <option value={kind.name}>{kind.label}</option> }
          </select>
        </label>
      </div>
      <Field label="Town or district" value={edit @terms.area} required/>
    </div>
  </section>
  <section class="card stack">
    <h2><Icon name={icons.hammer}/>"The repair"</h2>
    <div>
      <label>
        "What needs repairing" <textarea value={edit @terms.repair} required></textarea>
      </label>
    </div>
    <Field
      label="Your estimate in dollars"
      hint="An officer will check this figure."
      inputmode="decimal"
      value={edit @terms.estimate}
      required
    />
  </section>
  <section class="card stack">
    <h2><Icon name={icons.bed_double}/>"What you offer in return"</h2>
    <div class="pair">
      <Field label="Beds" inputmode="numeric" value={edit @terms.beds} required/>
      <Field label="Months" inputmode="numeric" value={edit @terms.months} required/>
    </div>
  </section>
}
