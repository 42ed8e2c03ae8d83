import test_tabs
import server/scenarios { TestClient, anonymous, checkpoint, kill, start, wait }
import ./account { mailed_code, signed_in }
import ./main { play }
import ./people
import ./reset
import ./roles { Role }
import ./samples { race, race_statuses }

// Returns someone whom the admin has invited, and their account's id.
pub fn invited(name: Str, role: Role = :owner) -> (TestClient, Text) {
  (admin, since) = (signed_in("admin"), checkpoint())
  admin.send(Server.people.invite(name, "{name}@example.com", role))
  anonymous().send(Server.reset.set_password(mailed_code(name, since), "a-password"))
  (signed_in(name), id_of(admin, name))
}

pub fn promote(name: Str) {
  admin = signed_in("admin")
  admin.send(Server.people.set_role(id_of(admin, name), :officer))
}

pub fn id_of(staff: TestClient, name: Str) -> Text {
  everyone = staff.send(Server.people.list())
  copy (everyone.first_where(it => it.email == "{name}@example.com") else panic("not listed")).id
}

test "an admin invites an officer, demotes them, and disables them" with scenarios, test_tabs {
  play(() => {
    (office, since) = (signed_in("admin").open_tab("/account"), checkpoint())
    office.click("People")
    office.type("Their name", "ann")
    office.type("Their email", "ann@example.com")
    office.type("Their role", "officer")
    office.click("Invite")
    anonymous().send(Server.reset.set_password(mailed_code("ann", since), "a-password"))

    ann = signed_in("ann")
    expect ann.send(Server.people.list()).size == 2
    office.click("Make ann@example.com owner")
    expect ann.send(Server.people.list()) fails e and e.kind is :forbidden
    office.click("Disable ann@example.com")
    expect ann.send(Server.people.list()) fails e and e.kind is :signed_out
  })
}

test "officers can't give a role, or change their equals or an admin" with scenarios {
  play(() => {
    ((ann, _), _) = (invited("ann", :officer), invited("bo", :officer))
    inviting = Server.people.invite("cy", "cy@example.com", :officer)
    expect ann.send(inviting) fails e and e.kind is :forbidden
    for person in ann.send(Server.people.list()) {
      expect ann.send(Server.people.set_disabled(person.id, true)) fails e and e.kind is :forbidden
    }
  })
}

test "an admin can disable another, even the first, but not themselves" with scenarios {
  play(() => {
    ((ann, ann_id), first) = (invited("ann", :admin), signed_in("admin"))
    ann.send(Server.people.set_disabled(id_of(ann, "admin"), true))
    expect first.send(Server.people.list()) fails e and e.kind is :signed_out
    expect ann.send(Server.people.set_disabled(ann_id, true)) fails e and e.kind is :forbidden
  })
}

// Returns the code in the invitation's link.
fn send_invitation(sender: TestClient, name: Str, role: Role = :owner) -> Text {
  since = checkpoint()
  sender.send(Server.people.invite(name, "{name}@example.com", role))
  mailed_code(name, since)
}

const used_link = "This link has been used or has expired."

// Follows the link, and returns whether it worked.
pub fn takes_up(code: Str) -> Bool {
  anonymous().send(Server.reset.set_password(code, "a-password")) catch e {
    expect e.message == used_link
    return false
  }

  true
}

fn role_of(staff: TestClient, name: Str) -> Role? {
  staff.send(Server.people.list()).first_where(it => it.email == "{name}@example.com")?.role
}

test "an admin who is disabled or demoted can't get back in by her own invitation" with scenarios {
  play(() => {
    ((eve, eve_id), admin) = (invited("eve", :admin), signed_in("admin"))
    old_link = send_invitation(eve, "eva", role: :admin)
    kill()
    start([])
    (removal, undoing) = each(
      (Server.people.set_disabled(eve_id, true), Server.people.set_disabled(eve_id, false)),
      (Server.people.set_role(eve_id, :officer), Server.people.set_role(eve_id, :admin)),
    )

    admin.send(removal)
    expect not takes_up(old_link)
    admin.send(undoing)
    expect not takes_up(old_link)

    // Nor can she have the link sent again, as someone who had lost it could.
    wait(11m)
    since = checkpoint()
    anonymous().send(Server.reset.send_link("eva@example.com"))
    wait(1m)
    expect since.outgoing_calls("MAIL eva@example.com").is_empty()

    new_link = send_invitation(admin, "eva", role: :officer)
    expect not takes_up(old_link) and takes_up(new_link) and not takes_up(old_link)
    expect role_of(signed_in("eva"), "eva") == :officer
  })
}

test "only the unused invitations that someone sent last end, and not if they're promoted"
    with scenarios {
  play(() => {
    ((olga, olga_id), admin) = (invited("olga", :officer), signed_in("admin"))
    [cy, _, ed] = ["cy", "di", "ed"].map(name => send_invitation(olga, name)) else panic("three")
    expect takes_up(cy)
    di = send_invitation(admin, "di")
    (change, is_promotion) = each(
      (Server.people.set_disabled(olga_id, true), false),
      (Server.people.set_role(olga_id, :admin), true),
    )

    admin.send(change)
    expect signed_in("cy").send(Server.account.my_name()) == "cy"
    expect takes_up(di) and takes_up(ed) == is_promotion
  })
}

test "an invitation stays its sender's when an admin raises its role" with scenarios {
  play(() => {
    ((olga, olga_id), (eve, eve_id)) = (invited("olga", :officer), invited("eve", :admin))
    (admin, link) = (signed_in("admin"), send_invitation(olga, "cy"))
    eve.send(Server.people.set_role(id_of(eve, "cy"), :officer))
    (leaver_id, role) = each<(Text, Role?)>((eve_id, :officer), (olga_id, none))
    admin.send(Server.people.set_disabled(leaver_id, true))
    expect takes_up(link) == (role is not none) and role_of(admin, "cy") == role
  })
}

test "an invitation that's sent as its sender is disabled or demoted doesn't last" with scenarios {
  play(() => {
    ((eve, eve_id), admin) = (invited("eve", :admin), signed_in("admin"))
    removal =
      each(Server.people.set_disabled(eve_id, true), Server.people.set_role(eve_id, :officer))
    inviting = Server.people.invite("eva", "eva@example.com", :admin)
    statuses = race_statuses([admin.new_call(removal), eve.new_call(inviting)])

    expect statuses[0] == 200 and role_of(admin, "eva") is none
  })
}

test "a link that's followed as its sender is disabled either makes an account or is refused"
    with scenarios {
  play(() => {
    ((eve, eve_id), admin) = (invited("eve", :admin), signed_in("admin"))
    link = send_invitation(eve, "eva")
    replies = race([
      anonymous().new_call(Server.reset.set_password(link, "a-password")),
      admin.new_call(Server.people.set_disabled(eve_id, true)),
    ])

    is_taken_up = replies[0].status() == 200
    expect is_taken_up or replies[0].text_at("message") == used_link
    expect replies[1].status() == 200 and (role_of(admin, "eva") is not none) == is_taken_up
  })
}
