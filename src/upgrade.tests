// test/old_lab/state.1 was saved in a scene, by the last release that let people share a name. It
// has the keepers Lab keeper and Kim, and the developers Bob and two Anns, whose mailboxes are ann
// and amy. The first Ann added v1 and measured 10. Bob measured 13, which Kim withdrew. Kim has
// invited Cy.
import calls
import server/scenarios
import ../share/values { BuildId, MachineId, TimingId }
import ./lab {
  accept, id_of, inviting, latest_setup, listed, logged, measure, rename_self, renaming_build,
  restoring, signed_in,
}
import ./main { play_on }
import ./people
import ./account

with scenarios

const old_lab: [u8] = embed "../test/old_lab/state.1"
const cys_code = "b2b6129e1692c8463af0a1210f94e3dn"

test "two people who shared a name keep it, until one gives it up" {
  play_on(old_lab, () => {
    (keeper, ann, amy) = (signed_in("keeper"), signed_in("ann"), signed_in("amy"))
    expect listed(keeper) == ["Lab keeper", "Kim", "Ann", "Ann", "Bob", "Cy"]
    for person in [ann, amy] {
      rename_self(person, "Ann")
      measure(person, latest_setup(keeper, MachineId(1)), "v1", "11")
    }

    expect logged(keeper).map(entry => entry.author) == ["Ann", "Ann", "Bob", "Ann"]
    expect rename_self(signed_in("bob"), "Ann") fails e and e.kind is :invalid
    for name in ["ANN", "Amy"] { rename_self(amy, name) }
    expect rename_self(amy, "Ann") fails e and e.kind is :invalid
  })
}

test "an earlier withdrawal stands, and an earlier timing fixes its build's name" {
  play_on(old_lab, () => {
    bob = signed_in("bob")
    expect logged(bob)[0].withdrawn_by == "Kim" and not logged(bob)[0].may_change
    expect bob.send(restoring(TimingId(2))) fails e and e.kind is :forbidden
    expect signed_in("ann").send(renaming_build(BuildId(1), "v1", "v0")) fails e
      and e.kind is :forbidden
  })
}

test "an earlier invitation outlasts its sender" {
  play_on(old_lab, () => {
    keeper = signed_in("keeper")
    keeper.send(Server.people.set_disabled(id_of(keeper, "kim"), true))
    expect keeper.send(Server.people.list())[1].is_disabled
    accept(cys_code)
    expect signed_in("cy").send(Server.account.my_name()) == "Cy"
  })
}

test "once it's sent again, its sender is known" {
  play_on(old_lab, () => {
    keeper = signed_in("keeper")
    signed_in("kim").send(inviting("Cy"))
    keeper.send(Server.people.set_disabled(id_of(keeper, "kim"), true))
    expect not listed(keeper).has("Cy")
    expect accept(cys_code) fails _
  })
}
