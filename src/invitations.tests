// What becomes of a keeper's invitations when they stop being one.
import calls { ExportCall }
import random
import tasks
import test_tabs { css }
import server/scenarios { anonymous, checkpoint, kill, start, wait }
import ./account
import ./lab { accept, accepting, id_of, invite, invited, inviting, listed, signed_in }
import ./main { play, play_without_page }
import ./reset
import ./roles { Role }
import ./people

with scenarios

type Removal = disabled | demoted

fn Removal.making(self, id: Text) -> ExportCall<()> {
  match self {
    :disabled => Server.people.set_disabled(id, true)
    :demoted => Server.people.set_role(id, :developer)
  }
}

fn Removal.undoing(self, id: Text) -> ExportCall<()> {
  match self {
    :disabled => Server.people.set_disabled(id, false)
    :demoted => Server.people.set_role(id, :keeper)
  }
}

test "disabling or demoting a keeper withdraws their open invitations for good" with test_tabs {
  set_time_limit(2m)
  play(() => {
    (keeper, (kim, kim_id)) = (signed_in("keeper"), invited("Kim", :keeper))
    (cy, di) = (invite(kim, "Cy", :keeper), invite(kim, "Di"))
    (_, flo) = (invite(kim, "Ed"), invite(kim, "Flo"))
    accept(di)
    ed = invite(keeper, "Ed")
    kill()
    start([])

    (tab, removal) = (keeper.open_tab("/people"), each(Removal.all))
    tab.click("Change kim@example.com")
    tab.click(if removal is :disabled { "Disable" } else { "Make developer" })
    for code in [cy, flo] { expect accept(code) fails _ }
    expect tab.texts(css("tbody tr > :first-child")) == ["Di", "Ed", "Kim", "Lab keeper"]
    expect signed_in("di").send(Server.account.my_name()) == "Di"
    accept(ed)

    keeper.send(removal.undoing(kim_id))
    expect accept(cy) fails _

    // Nor can Cy ask for another link, and the name and the address are free again.
    since = checkpoint()
    wait(1h)
    anonymous().send(Server.reset.send_link("cy@example.com"))
    wait(1m)
    expect since.outgoing_calls("MAIL").is_empty()
    accept(invite(keeper, "Cy"))
  })
}

test "an invitation is withdrawn even if it's disabled or has expired" {
  play(() => {
    (keeper, (kim, kim_id)) = (signed_in("keeper"), invited("Kim", :keeper))
    _ = invite(kim, "Cy", :keeper)
    if each(true, false) {
      keeper.send(Server.people.set_disabled(id_of(keeper, "cy"), true))
    } else {
      wait(8 * scenarios.day)
    }

    keeper.send(each(Removal.all).making(kim_id))
    expect listed(keeper) == ["Lab keeper", "Kim"]
  })
}

test "a keeper who fails to put themselves out keeps their invitations" {
  play(() => {
    (kim, kim_id) = invited("Kim", :keeper)
    code = invite(kim, "Cy")
    expect kim.send(each(Removal.all).making(kim_id)) fails e and e.kind is :forbidden
    accept(code)
  })
}

test "an invitation that's sent while its sender is being put out isn't left open" {
  play_without_page(() => {
    (keeper, (kim, kim_id)) = (signed_in("keeper"), invited("Kim", :keeper))
    (removal, order) = (each(Removal.all), each([0, 1], [1, 0]))
    _ = simulate(only: [], () => tasks.map(order, i => match i {
      0 => kim.post_call(inviting("Cy", :keeper))
      else => keeper.post_call(removal.making(kim_id))
    }))

    expect listed(keeper) == ["Lab keeper", "Kim"]
  })
}

test "someone who accepts while their sender is being put out is either in or gone" {
  play_without_page(() => {
    (keeper, (kim, kim_id)) = (signed_in("keeper"), invited("Kim", :keeper))
    (code, removal, order) = (invite(kim, "Cy"), each(Removal.all), each([0, 1], [1, 0]))
    replies = simulate(only: [], () => tasks.map(order, i => match i {
      0 => anonymous().post_call(accepting(code))
      else => keeper.post_call(removal.making(kim_id))
    }))

    expect replies[order.find(1) else never].status() == 200
    has_accepted = replies[order.find(0) else never].status() == 200
    expect listed(keeper).has("Cy") == has_accepted
    expect keeper.send(Server.people.list()).all(person => not person.is_invited)
  })
}

test "a crash never leaves a keeper out with their invitations open" {
  play_without_page(() => {
    (keeper, (kim, kim_id)) = (signed_in("keeper"), invited("Kim", :keeper))
    _ = invite(kim, "Cy")
    _ = simulate(() => keeper.post_call(Server.people.set_disabled(kim_id, true)))
    everyone = keeper.send(Server.people.list())
    expect everyone.size == (if everyone[1].is_disabled { 2 } else { 3 })
  })
}

data Sent { sender: Text, code: Text }

test "after any history, a link works just if its sender has stayed a keeper since" (seed: u32) {
  set_time_limit(2m)
  play_without_page(() => {
    keeper = signed_in("keeper")
    var senders = Map.of(["kim", "lee"], name => (Text(name), invited(name, :keeper).0))
    var rng = random.new(seed), open = Map<Text, Sent>(), accepted = List<Text>()
    var dead = List<Text>()
    for _ in 0..20 {
      (sender, name) = (rng.choice(["kim", "lee"]) else never, "p{rng.below(5)}")
      (sender_id, removal) = (id_of(keeper, sender), rng.choice(Removal.all) else never)
      match rng.below(7) {
        0 => {
          keeper.send(removal.making(sender_id))
          dead += open.values().filter(sent => sent.sender == sender).map(sent => copy sent.code)
          open.retain((_, sent) => sent.sender != sender)
          keeper.send(removal.undoing(sender_id))
          senders[sender] = signed_in(sender)
        }
        1 => keeper.send(removal.undoing(sender_id))  // They're a keeper already.
        2 => if open.swap_remove(name) is some(sent) {
          accept(sent.code)
          accepted.push(name)
        }
        else => if not accepted.has(name) {
          code = invite(senders.get(sender) else never, name, rng.choice(Role.all) else never)
          open[name] = Sent { sender, code }
        }
      }

      expect listed(keeper)[3..].sorted() == (accepted + open.keys()).sorted()
    }

    for code in dead { expect accept(code) fails _ }
    for _, sent in open { accept(sent.code) }
  })
}
