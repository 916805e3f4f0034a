const whole = Allowed { subject: "Width", limits: Limits { least: -5, most: 500 } }
const tenths = Allowed { ..whole, precision: :tenths }

expect ["50", "050", "50.00", "5e1"].all(it => whole.read(it) == 50)
expect ["", "50.5", "1e30", "1e999"].all(it => whole.read(it) is none)
expect ["-6", "-5", "500", "501"].map(it => whole.read(it)) == [none, some(-5), some(500), none]
expect [".5", "0.50", "5", "0.25"].map(it => tenths.read(it)) == [some(5), some(5), some(50), none]
expect every count in 1..=500 { tenths.read("{count / 10}.{count % 10}") == count }

expect whole.complaint() == "Width has to be a whole number from -5 to 500."
expect tenths.complaint() == "Width has to be from -0.5 to 50.0, in tenths."
