# The same town, with a spare radio wired up as a second gateway. It can hear the bakery.
gateway library
gateway spare
link library school
link library church
link school mill
link church mill
link mill farm
link farm barn
link church bakery
link spare bakery
