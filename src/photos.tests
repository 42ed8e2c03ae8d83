import test_tabs { css }
import server/scenarios { anonymous, kill, start }
import ./account { joined }
import ./main { play }
import ./samples { checked_offer, counter_new_offer, details, officer, officer_with, picture, seen }
import ./offers
import ./offer_page
import ./answers
import ./decisions

with scenarios

test "an owner adds a photo and removes it" with test_tabs {
  play(() => {
    ann = joined("ann")
    tab = ann.open_tab("/offers/{ann.send(Server.offers.make(details()))}")
    tab.add_file("roof.png", "image/png", picture().bytes)
    tab.add_file("notes.png", "image/png", "<script>".bytes)
    tab.drop_files(css(".photo-drop p"), ["roof.png", "notes.png"])
    expect tab.count(css(".photos img")) == 1
    expect tab.has_text(css(".uploads"), "Choose a JPEG, PNG, GIF or WebP picture.")
    tab.click("Enlarge photo 1")
    expect tab.is_visible("Photo 1 of 1")
    tab.click("Close")
    tab.click("Remove photo 1")
    expect tab.count(css(".photos img")) == 0 and tab.is_visible("ann removed a photo.")
  })
}

test "only the owner and officers see a photo, and only the owner adds one" {
  play(() => {
    (ann, bo, olga) = (joined("ann"), joined("bo"), officer("olga"))
    number = ann.send(Server.offers.make(details()))
    ann.send(Server.photos.add(number, picture()))
    id = copy ann.send(Server.offer_page.get(number)).photo_ids[0]
    path: Text = "/photos/{number}/{id}"
    expect [ann, olga, bo, anonymous()].map(it => it.get(path).status()) == [200, 200, 404, 401]
    expect bo.send(Server.photos.add(number, picture())) fails e and e.kind is :not_found
    expect olga.send(Server.photos.add(number, picture())) fails e and e.kind is :forbidden
    expect olga.send(Server.photos.remove(number, id)) fails e and e.kind is :forbidden
  })
}

test "an offer has up to eight photos, which stay once it's checked" {
  play(() => {
    (ann, olga) = (joined("ann"), officer("olga"))
    number = checked_offer(ann, olga, 9_000)
    for _ in 0..8 { ann.send(Server.photos.add(number, picture())) }
    expect ann.send(Server.photos.add(number, picture())) fails e and e.message.contains("up to 8")
    id = copy ann.send(Server.offer_page.get(number)).photo_ids[0]
    expect ann.send(Server.photos.remove(number, id)) fails e
      and e.message.contains("stay on the record")
    ann.send(Server.answers.withdraw(seen(ann, number)))
    expect ann.send(Server.photos.add(number, picture())) fails e
      and e.message == "This offer is closed."
  })
}

test "a photo can be added to a counter or a deal, and leaves it as it was" {
  play(() => {
    (ann, olga) = (joined("ann"), officer_with(30_000))
    counter_new_offer(ann, olga, 9_000, 9)
    countered = seen(ann, 1)
    ann.send(Server.photos.add(1, picture()))
    ann.send(Server.answers.agree(countered))
    ann.send(Server.photos.add(1, picture()))
    page = ann.send(Server.offer_page.get(1))
    expect page.photo_ids.size == 2 and page.listed.stage is :accepted(_)
  })
}

test "an officer doesn't check an offer on a photo that has just been removed" with test_tabs {
  play(() => {
    (ann, olga) = (joined("ann"), officer("olga"))
    number = ann.send(Server.offers.make(details()))
    ann.send(Server.photos.add(number, picture()))
    (with_photo, tab) = (seen(olga, number), ann.open_tab("/offers/{number}"))
    tab.click("Remove photo 1")
    expect olga.send(Server.decisions.check_estimate(with_photo, 9_000)) fails e
      and e.code == "changed_elsewhere"

    // One more photo takes nothing from what she saw.
    without_photo = seen(olga, number)
    ann.send(Server.photos.add(number, picture()))
    olga.send(Server.decisions.check_estimate(without_photo, 9_000))
  })
}

test "an owner who removes a photo can then withdraw at the first try" with test_tabs {
  play(() => {
    ann = joined("ann")
    ann.send(Server.photos.add(ann.send(Server.offers.make(details())), picture()))
    tab = ann.open_tab("/offers/1")
    tab.click("Remove photo 1")
    tab.click("Withdraw")
    tab.click("Withdraw the offer")
    expect tab.is_visible("You withdrew this offer.")
  })
}

test "a photo as large as a phone's is kept through a restart" {
  play(() => {
    ann = joined("ann")
    number = ann.send(Server.offers.make(details()))
    var large = picture()
    large.bytes.grow_by(3_000_000, 0)
    ann.send(Server.photos.add(number, large))
    kill()
    start([])
    id = copy ann.send(Server.offer_page.get(number)).photo_ids[0]
    expect ann.get("/photos/{number}/{id}").status() == 200
  })
}
