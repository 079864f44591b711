import ./plan { Dollars }
import ./samples { port }

fn quote(when: Str, cleaning_usd: Dollars, saving: Saving) -> Quote {
  Quote { port: port(when, when, cleaning_usd), estimate: :saves(saving) }
}

test "breaking even doesn't pay, and a tie goes to the earlier port" {
  saving = Saving { tonnes: 1.0, usd: 600, cautious_usd: 500 }
  expect choose([]) == :no_port_pays
  expect choose([quote("2027-01-01", 500, saving)]) == :no_port_pays

  tied = ["2027-01-01", "2027-01-02"].map(when => quote(when, 499, saving))
  expect choose(tied) == :clean_at(tied[0].port, saving)
}
