# Three pumps, any one of which can carry the flow. They share a switchboard.
top no_pumping

gate no_pumping = any of no_trains, no_start_signal
gate no_trains  = all of train_a, train_b, train_c
gate train_a    = any of pump_a, switchboard
gate train_b    = any of pump_b, switchboard
gate train_c    = any of pump_c, switchboard

# The level sensors vote, so it takes two failures to lose the signal.
gate no_start_signal = 2 of level_1, level_2, level_3

part pump_a      = rate 3e-5/h, tested every 30d
part pump_b      = rate 3e-5/h, tested every 30d
part pump_c      = rate 0.4/y, tested every 30d
part switchboard = rate 2e-7/h, tested every 1y
part level_1     = chance 2e-5, 200 demands
part level_2     = chance 2e-5, 200 demands
part level_3     = chance 2e-5, 200 demands

upgrade "A fourth pump" costs 60000 {
  gate no_trains = all of train_a, train_b, train_c, train_d
  gate train_d   = any of pump_d, switchboard
  part pump_d    = rate 3e-5/h, tested every 30d
}

upgrade "Test the switchboard quarterly" costs 2000 {
  part switchboard = rate 2e-7/h, tested every 3mo
}

upgrade "A separate switchboard for pump C" costs 25000 {
  gate train_c       = any of pump_c, switchboard_2
  part switchboard_2 = rate 2e-7/h, tested every 1y
}
