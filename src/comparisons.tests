import server/scenarios { TestClient }
import ./account { signed_in }
import ./lab { add_machine, logged, measure, replace_setup }
import ./main { play }
import ./timings

with scenarios

// v1 and v3 are joined through v2, whose medians are 8 and 100. v4 is alone on a replaced setup.
fn stocked_lab() -> TestClient {
  keeper = signed_in("keeper")
  (osprey, heron) = (add_machine(keeper, "osprey"), add_machine(keeper, "heron"))
  measure(keeper, osprey, "v1", "90 9")
  measure(keeper, osprey, "v1", "10")
  measure(keeper, osprey, "v2", "8.5 7.5")
  upgraded = replace_setup(keeper, osprey)
  measure(keeper, upgraded, "v2", "100")
  measure(keeper, upgraded, "v3", "110")
  measure(keeper, heron, "v4", "5")
  _ = replace_setup(keeper, heron)
  keeper
}

test "a median takes in every timing on its setup, but not one that's withdrawn" {
  play(() => {
    keeper = stocked_lab()
    outlier = (logged(keeper).first_where(entry => entry.micros == 90) else never).id
    is_withdrawn = each(false, true)
    keeper.send(Server.timings.set_withdrawn(outlier, is_withdrawn))
    compared = keeper.send(Server.comparisons.compare(BuildId(1), BuildId(3))) else never
    :chain(steps) = compared.outcome else panic("there's no chain")
    medians = steps.map(step => "{step.link.from.median()} {step.link.to.median()}")
    expect medians[0] == (if is_withdrawn { "9.5000 8.0000" } else { "10.0000 8.0000" })
    expect medians[1..] == ["100.0000 110.0000"]
  })
}
