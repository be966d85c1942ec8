# A storm needs three of the four pumps, so the station fails if any two are lost.
# Each pair of pumps has a bus, which is fed by the mains or by the one standby generator.
top flooding

gate flooding = any of too_few_pumps, screen_blocked, no_control

gate too_few_pumps = 2 of line_1, line_2, line_3, line_4
gate line_1 = any of pump_1, valve_1, north_bus_dead
gate line_2 = any of pump_2, valve_2, north_bus_dead
gate line_3 = any of pump_3, valve_3, south_bus_dead
gate line_4 = any of pump_4, valve_4, south_bus_dead

gate north_bus_dead = any of north_bus, no_supply
gate south_bus_dead = any of south_bus, no_supply
gate no_supply      = all of mains, no_standby
gate no_standby     = any of generator, changeover_switch, battery

# The battery that starts the generator also powers the controller when the mains are off.
gate no_control         = all of no_automatic_start, operator
gate no_automatic_start = any of controller, no_control_power
gate no_control_power   = all of mains, battery

part pump_1  = rate 2e-5/h, tested every 2w
part pump_2  = rate 2e-5/h, tested every 2w
part pump_3  = rate 2e-5/h, tested every 2w
part pump_4  = rate 2e-5/h, tested every 2w
part valve_1 = chance 1e-4, 12 demands
part valve_2 = chance 1e-4, 12 demands
part valve_3 = chance 1e-4, 12 demands
part valve_4 = chance 1e-4, 12 demands

part north_bus         = rate 1e-8/h, tested every 1y
part south_bus         = rate 1e-8/h, tested every 1y
part mains             = chance 0.05
part generator         = rate 4e-5/h, tested every 1mo
part changeover_switch = chance 2e-3
part battery           = rate 0.02/y, tested every 6mo
part controller        = rate 5e-6/h, tested every 1w
part operator          = chance 0.1
part screen_blocked    = chance 2e-4

upgrade "A second generator" costs 40000 {
  gate generator   = all of generator_1, generator_2
  part generator_1 = rate 4e-5/h, tested every 1mo
  part generator_2 = rate 4e-5/h, tested every 1mo
}

upgrade "Test the generator and its battery weekly" costs 2000 {
  part generator = rate 4e-5/h, tested every 1w
  part battery   = rate 0.02/y, tested every 1w
}

upgrade "A raked screen" costs 12000 {
  part screen_blocked = chance 2e-5
}

upgrade "Test the pumps monthly, to save visits" costs 0 {
  part pump_1 = rate 2e-5/h, tested every 1mo
  part pump_2 = rate 2e-5/h, tested every 1mo
  part pump_3 = rate 2e-5/h, tested every 1mo
  part pump_4 = rate 2e-5/h, tested every 1mo
}
