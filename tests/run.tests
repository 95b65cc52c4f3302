import telltale
import ./lockers { Lockers }

test "a viewer sees the start, her own replies, and her counts after every step" {
  run = telltale.run(Lockers { items: [2, 1, 0] }, :bo, [:store(:ann), :store(:bo)])
  expect run.start == Lockers { items: [2, 1, 0] }
  expect run.observations
    == [[:count("items", 1)], [:count("items", 1)], [:reply("item 2"), :count("items", 2)]]
}

test "a failure is observed as an error, and the script goes on" {
  run = telltale.run(Lockers { items: [0, 4, 0] }, :bo, [:store(:bo), :look(:bo)])
  expect run.observations[1] == [:error("full"), :count("items", 4)]
  expect run.observations[2] == [:reply("4 stored"), :count("items", 4)]
}

test "an empty script has only its start" {
  expect telltale.run(Lockers {}, :bo, []).observations == [[:count("items", 0)]]
}
