instrument mixer can mix
instrument oven can heat
instrument spare can heat

recipe paste
  step mix 5
  wait 10 to 30    # It has to rest for ten minutes, and spoils after thirty.
  step heat 20

sample A paste
sample B paste at 40

break oven at 4
break spare at 50
