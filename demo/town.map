# The library has the uplink. The school and the church each lead to the mill.
gateway library
link library school
link library church
link school mill
link church mill
link mill farm
link farm barn
link church bakery
