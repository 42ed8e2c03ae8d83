// The stated repair, with the owner's photos of it.
import icons { Icon }
import uploads
import extra/zoomable { Zoomable }
import widgets/dialog
import ../../share/photo_limits { max_photos, may_add_photos, may_remove_photos }
import ../../src/offer_page { OfferPage }
import ../../src/photos

pub view RepairCard(offer: OfferPage) {
  live number = offer.listed.number
  live is_owner = offer.party is :owner
  var enlarged: Size? = none

  <div class="card stack">
    <h2><Icon name={icons.hammer}/>"The repair"</h2>
    <p class="written">{offer.details.terms.repair}</p>
    if not offer.photo_ids.is_empty() {
      <ul class="photos">
        for i, id in offer.photo_ids key id {
          <li>
            <button
              class="plain thumbnail"
              aria-label="Enlarge photo {i + 1}"
              on.click={@enlarged = i}
            >
              <img src="/photos/{@number}/{id}" alt="" loading="lazy"/>
            </button>
            if @is_owner and may_remove_photos(offer.listed.stage) {
              <button
                class="icon small remove"
                aria-label="Remove photo {i + 1}"
                on.click={await Server.photos.remove(@number, id)}
              >
                <Icon name={icons.x}/>
              </button>
            }
          </li>
        }
      </ul>
    }
    if @is_owner and may_add_photos(offer.listed.stage) {
      if offer.photo_ids.size < max_photos { <PhotoDrop number={@number}/> }
      <uploads.UploadList group="{@number}"/>
    }
    if @enlarged is some(index) and offer.photo_ids.get(index) is some(id) {
      <dialog.Dialog class="viewer" aria-label="Photos" on.close={@enlarged = none}>
        <div class="row">
          <h2>"Photo {index + 1} of {offer.photo_ids.size}"</h2>
          <button class="end" on.click={@enlarged = none}>"Close"</button>
        </div>
        <div class="frame">
          <Zoomable
            label="Photos"
            fills={true}
            index={index}
            count={offer.photo_ids.size}
            on.swipe={@enlarged = value}
          >
            <img src="/photos/{@number}/{id}" alt="Photo {index + 1}"/>
          </Zoomable>
        </div>
      </dialog.Dialog>
    }
  </div>
}

view PhotoDrop(number: Int) {
  <uploads.DropZone class="empty photo-drop" on.files={for file in value { attach(file, number) }}>
    <p>"Photos of the damage help the office to check your estimate."</p>
    <uploads.FileButton
      accept="image/jpeg,image/png,image/webp"
      on.files={for file in value { attach(file, number) }}
    >
      <Icon name={icons.camera}/>
      "Add photos"
    </uploads.FileButton>
  </uploads.DropZone>
}

action attach(file: File, number: Int) {
  overlap if running

  _ = await uploads.send(file, () => await Server.photos.add(number, file), group: "{number}")
}
