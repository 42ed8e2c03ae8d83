// Plays random invitations and changes to accounts against both the real server and a plain model,
// which says whose links still work. Who may make each change is left to people.tests.
import random { Rng }
import server/scenarios { TestClient, checkpoint, kill, start }
import ./account { mailed_code, signed_in }
import ./main { play }
import ./people { id_of, invited, takes_up }
import ./roles { Role }

// `sender` is who invited them last, until they take that up. `link` is the code that works.
data Account { role: Role, is_disabled: Bool = false, sender: Text? = none, link: Text? = none }

// `accounts` is by name, and leaves out the first admin, whom nobody changes. `links` has every
// code that was ever mailed.
data Model { accounts: Map<Text, Account> = Map(), links: List<Text> = [] }

const names: List<Text> = ["ann", "bo", "cy", "di", "ed", "flo", "gus"]

fn pick<T: Copy + Owned>(edit rng: Rng, choices: [T]) -> T { choices[rng.below(choices.size)] }

fn Model.staff(self) -> List<Text> {
  @accounts.keys().filter(name => {
    account = @accounts[name]
    account.role is not :owner and account.sender is none and not account.is_disabled
  })
}

fn invite(edit model: Model, sender: Str, name: Str, role: Role) {
  since = checkpoint()
  status =
    signed_in(sender).post_call(Server.people.invite(name, "{name}@example.com", role)).status()
  if role is :owner and not model.accounts.has(name) { expect status == 200 }
  if status != 200 { return }
  link = mailed_code(name, since)
  model.accounts[name] = Account { role, sender: Text(sender), link }
  model.links.push(link)
}

fn follow(edit model: Model, link: Str) {
  expect takes_up(link) == model.accounts.any((_, account) => account.link == Text(link))
  for _, edit account in model.accounts {
    if account.link == Text(link) { (account.sender, account.link) = (none, none) }
  }
}

// The first admin disables, enables or deletes someone, or gives them a role.
fn change(admin: TestClient, edit model: Model, edit rng: Rng, name: Str) {
  was = copy (model.accounts.get(name) else return)
  id = id_of(admin, name)
  var now = copy was
  match rng.below(5) {
    0 if was.sender is not none => {
      admin.send(Server.people.withdraw(id))
      _ = model.accounts.swap_remove(name)
      return
    }
    0 | 1 | 2 => {
      now.is_disabled = not was.is_disabled
      now.link = none
      admin.send(Server.people.set_disabled(id, now.is_disabled))
    }
    else => {
      now.role = pick(edit rng, Role.all)
      admin.send(Server.people.set_role(id, now.role))
    }
  }

  model.accounts[name] = now
  if now.is_disabled or Int(now.role) < Int(was.role) {
    model.accounts.retain((_, account) => account.sender != Text(name))
  }
}

fn expect_agreement(admin: TestClient, model: Model) {
  listed = admin.send(Server.people.list()).filter(it => it.email != "admin@example.com")
  expect listed.map(it => (it.name, Int(it.role), it.is_disabled, it.is_invited)).sorted()
    == model.accounts
      .map((name, it) => (name, Int(it.role), it.is_disabled, it.sender is not none))
      .sorted()
}

test "an invitation lasts just as long as a plain model says" (seed: u32) with scenarios {
  set_time_limit(3m)
  play(() => {
    var model = Model {}, rng = random.new(seed)
    admin = signed_in("admin")
    for (name, role) in [("ann", Role.admin), ("bo", Role.admin), ("cy", Role.officer)] {
      _ = invited(name, role: role)
      model.accounts[name] = Account { role }
    }

    for turn in 0..40 {
      name = pick(edit rng, names)
      match rng.below(7) {
        0 | 1 | 2 => {
          sender = pick(edit rng, model.staff() + ["admin"])
          invite(edit model, sender, name, pick(edit rng, Role.all))
        }
        3 if not model.links.is_empty() => follow(edit model, pick(edit rng, model.links))
        else => change(admin, edit model, edit rng, name)
      }

      if turn == 20 {
        kill()
        start([])
      }

      expect_agreement(admin, model)
    }

    for link in copy model.links { follow(edit model, link) }
  })
}
